#!/bin/sh
# Runs the example in README.md by the commands that are shown there, and compares what it prints.
set -eu
project=$(dirname "$0")/..

# Prints the block of README.md that follows the given line.
block_after() {
  awk -v lead="$1" '$0 == lead { found = 1; next } found && /^```/ { if (open++) exit; next } open' \
    "$project/README.md"
}

block_after 'This is examples/polka.txt:' | diff - "$project/examples/polka.txt"
block_after "Run these commands in the project's folder, to build the program and mark those parts:" > commands
block_after 'The second command prints:' > expected

# The program is already built, so this stands in for `stet build -o PATH`, and puts it there.
stet() { [ $# = 3 ] && [ "$1 $2" = 'build -o' ] && mkdir -p "$(dirname "$3")" && ln -s "$PROGRAM" "$3"; }

cp -R "$project/examples" .
. ./commands > out
diff expected out
"$PROGRAM" marks - < "$project/examples/polka.txt" > out
diff expected out

# With a bar missing from the tuba's part, nothing is printed but the report.
sed 's/21-36 37-40/21-36 37-39/' "$project/examples/polka.txt" > short
code=0
"$PROGRAM" marks short > out 2> err || code=$?
[ "$code" = 1 ]
[ ! -s out ]
grep -qF 'Tuba plays 47 bars, 1 fewer' err
