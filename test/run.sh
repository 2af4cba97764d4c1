#!/bin/sh
# Runs the built program, $PROGRAM, on the example and on files that only a real disk has.
set -eu
example=$(dirname "$0")/../example

# Runs the program on a batch, saves what it prints in out and err, and checks its exit code.
route() {
  code=0
  "$PROGRAM" "$example/table.json" "$2" > "${3:-out}" 2> err || code=$?
  [ "$code" = "$1" ] || { echo "$2: expected exit code $1, but got $code: $(cat err)"; exit 1; }
}

route 0 "$example/calls"
diff "$example/report.tsv" out

mkdir odd
route 0 odd
[ ! -s out ]

# A file that can't be read still gets its line, and doesn't stop the others.
ln -s nowhere odd/a-link
mkfifo odd/b-pipe
cp "$example/calls/1-position.sip" "odd/$(printf 'c\377\nd')"
route 1 odd
cut -f 2-4 out > decisions
printf '%s\t%s\t%s\n' - regional default - regional default call-1 west location | diff - decisions
[ "$(grep -c "the file can't be read" out)" = 2 ]

route 3 "$example/calls" /dev/full
