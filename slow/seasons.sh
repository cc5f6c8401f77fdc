#!/bin/sh
# Changes the seasons' files as the studio might, in a copy of the project, and sees what stet makes of
# it. Run it from the project's top.
set -eu

work=$(mktemp -d)
trap 'rm -rf "$work"' EXIT
cp -R legacy src test package.stet requirements.txt "$work"
cd "$work"

seasons=legacy/sharecodes/seasons
current=$(ls "$seasons" | wc -l)
next=$((current + 1))
next_file=$seasons/$(printf %02d.json "$next")

# Prints a tree for the next season, in which every skill is dearer.
next_tree() {
  sed "s/\"season\": $current/\"season\": $next/; s/\"cost\": /\"cost\": 1/" \
    "$seasons/$(printf %02d.json "$current")"
}

# Expects the build to fail, and to say this.
expect_no_build() {
  if stet build > log 2>&1; then echo "it was built, though it should have said $1"; exit 1; fi
  grep -q "$1" log || { cat log; exit 1; }
}

# The old module wouldn't read this file, so it can't become the current season.
next_tree > "$next_file.draft"
expect_no_build misnamed
rm "$next_file.draft"

# A build skips a hidden file, such as macOS leaves, so the old module has to skip it too.
echo 'not JSON' > "$seasons/._01.json"
PYTHONPATH=legacy python3 -B -c 'import sharecodes'
rm "$seasons/._01.json"

# This edit would read Z7KPEH's Harpoon as rank 4, and the old module would agree.
cp "$seasons/02.json" kept.json
sed '/"id": "harpoon"/s/"max_rank": 3/"max_rank": 4/' kept.json > "$seasons/02.json"
expect_no_build edited
mv kept.json "$seasons/02.json"

# This one would show 6A8's Vigor as Focus.
cp "$seasons/04.json" kept.json
sed 's/"Vigor"/"?"/; s/"Focus"/"Vigor"/; s/"?"/"Focus"/' kept.json > "$seasons/04.json"
expect_no_build edited
mv kept.json "$seasons/04.json"

# Starting a season takes just what README.md says: its file, and then its fingerprint.
next_tree > "$next_file"
expect_no_build "has no fingerprint.*season = $next,"
fingerprint=$(grep -oE '[0-9a-f]{16}' log | head -1)
sed "/^const fingerprints/,/^]/s/^]/  \"$fingerprint\",\n]/" src/seasons.stet > pinned.stet
mv pinned.stet src/seasons.stet
stet build > log 2>&1 || { cat log; exit 1; }
tmp/main 67H | grep -q "^Into season $next,"
stet test --scripts > log 2>&1 || { cat log; exit 1; }

# From then on, it's guarded as any other season is.
next_tree | sed '/"id": "vigor"/s/"max_rank": 5/"max_rank": 4/' > "$next_file"
expect_no_build edited

echo passed
