#!/bin/sh
# Runs the built program, $PROGRAM, on the example and on files that only a real disk has.
set -eu
example=$(dirname "$0")/../example

# Runs the program on a batch, saves what it prints in out and err, and checks its exit code.
route() {
  code=0
  "$PROGRAM" "$example/table.json" "$2" > "${3:-out}" 2> err || code=$?
  [ "$code" = "$1" ] || { echo "$2: expected exit code $1, but got $code: $(cat err)"; exit 1; }
}

# Checks that README.md shows these lines, and no others that begin with the pattern.
is_shown() {
  grep -E "^    $1" "$example/../README.md" | cut -c 5- | diff - "$2"
}

route 0 "$example/calls"
diff "$example/report.tsv" out
is_shown '[^	]*	[^	]*	[^	]*	(location|origin|default)	' out

# README.md's call goes to west by README.md's table.
sed -n '/^    INVITE /,/^    --part--$/p' "$example/../README.md" | cut -c 5- > shown.sip
sed -n '/^    {$/,/^    }$/p' "$example/../README.md" > shown.json
[ "$("$PROGRAM" shown.json shown.sip 2> err | cut -f 3,4)" = "$(printf 'west\tlocation')" ]

mkdir odd
route 0 odd
[ ! -s out ]

# A file that can't be read still gets its line, and doesn't stop the others.
ln -s nowhere odd/a-link
mkfifo odd/b-pipe
cp "$example/calls/1-position.sip" "odd/$(printf 'c\377\nd')"
route 1 odd
cut -f 2-4 out > decisions
printf '%s\t%s\t%s\n' - regional default - regional default call-1 west location | diff - decisions
[ "$(grep -c "the file can't be read" out)" = 2 ]

route 3 "$example/calls" /dev/full

# Compares a table with the example's, saves its standard error in err, and checks its exit code.
compare() {
  expected=$1
  shift
  code=0
  "$PROGRAM" --since "$example/table.json" "$@" 2> err || code=$?
  [ "$code" = "$expected" ] || { echo "$*: got exit code $code: $(cat err)" >&2; exit 1; }
}

compare 4 "$example/new-table.json" "$example/calls" > out
is_shown '.*	(worse|overlap|better|moved)	' out
is_shown '[0-9]+ calls: ' err
compare 4 --totals "$example/new-table.json" "$example/calls" > out
is_shown '(point|move)	' out

mkdir -p empty/inner
compare 2 "$example/new-table.json" empty > out
[ ! -s out ]
grep -q "the batch has no calls" err

# A pipe can only be read once, so both tables have to get the same bytes.
cat "$example/calls/2-boundary.sip" | compare 0 "$example/new-table.json" /dev/stdin > out
[ "$(cut -f 2-4,7 out)" = "$(printf 'call-2\tmoved\teast\tcoast')" ]

# A file that can't be read goes to each table's default.
sed 's/"default": "regional"/"default": "east"/' "$example/table.json" > east.json
compare 1 east.json odd > out
cut -f 1,3,4,7 out > changes
printf '%s\tmoved\tregional\teast\n' a-link b-pipe | diff - changes
grep -q "2 files couldn't be read" err

compare 3 "$example/new-table.json" "$example/calls" > /dev/full
compare 3 --totals "$example/new-table.json" "$example/calls" > /dev/full
