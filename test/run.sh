#!/bin/sh
# Tests the output and exit codes of the built program, $PROGRAM. It runs in an empty folder.
set -eu

# Runs a command, saves what it prints in the files out and err, and checks its exit code.
expect_exit() {
  expected_code=$1
  shift
  code=0
  "$@" > out 2> err || code=$?
  if [ "$code" != "$expected_code" ]; then
    echo "$*: expected exit code $expected_code, but got $code: $(cat err)"
    exit 1
  fi
}

expect_text() {
  grep -qF -- "$2" "$1" || { echo "expected '$2' in $1, but got: $(cat "$1")"; exit 1; }
}

cat > trays <<'END'
segment S1 from 0,0,3000 to 3000,0,3000 width 300 fill 1000
segment D1 from 3000,0,3000 to 3000,0,0 width 300 fill 1000
fitting F1 at 3000,0,3000 radius 300
END
cat > cables <<'END'
id,route,diameter,min_bend_radius
W1,S1 D1,10,300
W2,S1 D1,10,301
END

expect_exit 1 "$PROGRAM" trays cables -o iso.svg
expect_text out 'W1: drawn'
expect_text out 'W2: rejected: fitting F1'
expect_text iso.svg '</svg>'

expect_exit 2 "$PROGRAM" trays missing -o iso.svg
expect_text err 'no such file or folder'

# The drawing doesn't replace an input that has another name, either.
ln -s trays soft-link
ln cables hard-link
for link in soft-link hard-link; do
  expect_exit 2 "$PROGRAM" trays cables -o $link
  expect_text err 'is an input'
  expect_exit 2 "$PROGRAM" trays cables -o new.svg --pull-list $link
  expect_text err 'is an input'
done
expect_text trays 'segment S1'
expect_text cables 'W1,S1 D1'
expect_text cables 'W2,S1 D1'

# Nor does the pull list replace the drawing, whether or not that's there yet.
ln iso.svg old-drawing
expect_exit 2 "$PROGRAM" trays cables -o iso.svg --pull-list old-drawing
expect_text iso.svg '</svg>'

mkdir folder
ln -s . here
ln -s ../new.svg folder/link
ln -s folder/link link-to-link
for name in "$PWD/new.svg" folder/../new.svg here/new.svg folder/link link-to-link; do
  expect_exit 2 "$PROGRAM" trays cables -o new.svg --pull-list "$name"
  expect_text err 'is the drawing'
  expect_exit 2 "$PROGRAM" trays cables -o "$name" --pull-list new.svg
  expect_text err 'is the drawing'
done
[ ! -e new.svg ] || { echo 'a refused command wrote new.svg'; exit 1; }

# A link to anywhere else is followed.
expect_exit 1 "$PROGRAM" trays cables -o iso.svg --pull-list link-to-link
expect_text new.svg 'W1,S1 D1,10,300,6000,1'

expect_exit 0 "$PROGRAM" --help
expect_text out usage
