# sharecode

Reads a player's character build share code against its own season's skill tree, and carries the
build into the current one. The studio's old Python encoder and decoder is in legacy/sharecodes.
