# files: legacy/sharecodes
