#!/bin/sh
# Runs the built program, $PROGRAM, with the Python module that's shipped beside it.
set -eu

# Runs the program, saves what it prints in the files out and err, and checks its exit code.
expect_exit() {
  expected=$1
  shift
  code=0
  "$PROGRAM" "$@" > out 2> err || code=$?
  [ "$code" = "$expected" ] || { echo "expected exit code $expected, but got $code: $(cat err)"; exit 1; }
}

# A large build from the first season is carried over, and its new code then carries over unchanged.
expect_exit 0 DBVYVPC9Y6Q9ME
grep -qx 'From season 1, First Light' out
new_code=$(sed -n 's/^New code: //p' out)
expect_exit 0 "$new_code"
grep -qx 'Changes: none' out
grep -qx "New code: $new_code" out

# So does a restored build's. Naming a skill 20,000 times is the same as naming it once.
expect_exit 0 DBVYVPC9Y6Q9ME --keep focus
mv out once
expect_exit 0 --restore DBVYVPC9Y6Q9ME $(yes -- '--keep FOCUS' | head -n 20000)
cmp out once
new_code=$(sed -n 's/^New code: //p' out)
expect_exit 0 "$new_code" --restore
grep -qx 'Bought: none' out
grep -qx "New code: $new_code" out

# A pasted code gets the same report, even with as many spaces and dashes as an argument can hold.
# From season 10, one of these gaps could stand for a character, and would then have to move.
expect_exit 0 "dbvy$(yes ' -' | head -n 65500 | tr -d '\n')vpc9-y6q9-me " --keep focus
cmp out once

# However wide a gap is, it's refused if it could stand for a character.
expect_exit 1 "5HM$(yes ' -' | head -n 65500 | tr -d '\n')4YR"
grep -q 'without spaces or dashes' err
test ! -s out

expect_exit 5 5HM4YR --keep parry
grep -q '"parry"' err
test ! -s out

expect_exit 1 DBVYVPC9Y6Q9MF
grep -q 'check character' err
test ! -s out

expect_exit 1 "$(printf '67\377H')"
expect_exit 2
expect_exit 0 --help

# This is about the longest argument that Linux passes. It's 31 to an even power, which names season 1,
# and the power is a multiple of 30, which makes N its check character.
expect_exit 1 "3$(head -c 131040 /dev/zero | tr '\0' 2)N"
grep -q 'more choices' err

if [ -w /dev/full ]; then
  code=0
  "$PROGRAM" 67H > /dev/full 2> err || code=$?
  test "$code" = 4
  code=0
  "$PROGRAM" --help > /dev/full 2> err || code=$?
  test "$code" = 101
fi

# The shipped Python really has a say. In a copy of the program, it gets another tree for season 2,
# then it crashes, and then it goes missing.
cp -R "$PROGRAM.foreign" main.foreign
cp "$PROGRAM" main
chmod -R u+w main.foreign
PROGRAM=./main
expect_exit 0 Z7KPEH

shipped_tree=$(ls main.foreign/*/project/sharecodes/seasons/02.json)
sed '/"id": "harpoon"/s/"max_rank": 3/"max_rank": 4/' "$shipped_tree" > edited.json
mv edited.json "$shipped_tree"
expect_exit 3 Z7KPEH
grep -q 'reads Z7KPEH as another build' err
test ! -s out

shipped_module=$(ls main.foreign/*/project/sharecodes/__init__.py)
rm -r "$(dirname "$shipped_module")/__pycache__"
echo 'def decode(code): __import__("os")._exit(0)' >> "$shipped_module"
expect_exit 101 Z7KPEH
test ! -s out

rm -r main.foreign
expect_exit 2 Z7KPEH
test ! -s out
