#!/bin/sh
# Runs the built program, $PROGRAM, with scripts as its editor. It starts in an empty folder.
set -eu
unset VISUAL
mkdir temp
export TMPDIR="$PWD/temp"

# Runs a command, saves what it prints in the files out and err, and checks its exit code.
expect_exit() {
  expected_code=$1
  shift
  code=0
  "$@" > out 2> err || code=$?
  if [ "$code" != "$expected_code" ]; then
    echo "$*: expected exit code $expected_code, but got $code: $(cat err)"
    exit 1
  fi
}

expect_text() {
  grep -qF -- "$2" "$1" || { echo "expected '$2' in $1, but got: $(cat "$1")"; exit 1; }
}

printf '#version: 0.2\na b 9\nab c 8\nc d 7\n' > merges.txt
cp merges.txt original
expect_exit 0 "$PROGRAM" merges.txt --print
expect_text out '     1  ab                c                         8'

# Saving the text unedited changes nothing.
expect_exit 0 env EDITOR=true "$PROGRAM" merges.txt --out same
cmp original same

# A new file is as readable as any other of the user's, and an old one keeps its mode.
(umask 027 && expect_exit 0 env EDITOR=true "$PROGRAM" merges.txt --out fresh)
ls -l fresh > listed
expect_text listed '-rw-r-----'
(umask 022 && expect_exit 0 env EDITOR=true "$PROGRAM" merges.txt --out fresh)
ls -l fresh > listed
expect_text listed '-rw-r-----'

# This editor turns the lines upside down, and deletes the refused one when the text comes back.
cat > editor <<'END'
if grep -q REFUSED "$1"; then cp "$1" reopened; grep -v REFUSED "$1"; else sort -rn "$1"; fi > next
cp next "$1"
END
expect_exit 0 env EDITOR='sh editor' "$PROGRAM" merges.txt --out reordered
expect_text reopened "8  # REFUSED because it's above merge 0, which makes its part ab"
printf '#version: 0.2\nc d 7\na b 9\n' | cmp - reordered
cmp original merges.txt

# This editor deletes the first merge.
echo 'grep -v "^ *0 " "$1" > next; cp next "$1"' > editor
expect_exit 1 env EDITOR='sh editor' "$PROGRAM" merges.txt --out absent/new
draft=$(sed -n 's/.*--resume //p' err)
expect_exit 0 env EDITOR=true "$PROGRAM" merges.txt --resume "$draft"
expect_text out 'built on ab from deleted merge 0'
printf '#version: 0.2\nc d 7\n' | cmp - merges.txt

expect_exit 1 env EDITOR=no-such-editor "$PROGRAM" merges.txt
expect_text err 'exit code 127'

# The new list can't go to a pipe or a device, and that's said before the editor opens.
mkfifo pipe
for place in pipe /dev/null; do
  expect_exit 2 timeout 10 env EDITOR='touch opened' "$PROGRAM" merges.txt --out "$place"
  expect_text err "$place isn't a regular file"
  expect_exit 2 timeout 10 env EDITOR='touch opened' "$PROGRAM" "$place"
  expect_text err "$place isn't a regular file"
done
[ ! -e opened ]

# A list can still be read from a pipe.
cat original | expect_exit 0 env EDITOR=true "$PROGRAM" /dev/stdin --out piped
cmp original piped
cat original | expect_exit 0 "$PROGRAM" /dev/stdin --print

expect_exit 2 "$PROGRAM" missing
expect_text err 'no such file or folder'

expect_exit 0 "$PROGRAM" --help
expect_text out usage
