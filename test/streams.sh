#!/bin/sh
# Wherever the built program, $PROGRAM, sends its picture and its standard output, both the picture
# and the report arrive whole. If they'd end up in one place, the report goes to standard error.
. "$(dirname "$0")/helpers.sh"

run() { "$PROGRAM" "$example" --at 10m "$@" 2> errors || echo "exit code $?" >> errors; }

run -o picture > report
grep -q '</svg>' picture
grep -q '^T+00:10' report
ln -s ash.svg link

for out in ash.svg ./ash.svg link; do
  run -o $out | cmp - report
  cmp ash.svg picture
  cmp errors /dev/null
done

for out in ash.svg ./ash.svg link /dev/stdout /dev/fd/1; do
  run -o $out > ash.svg
  cmp ash.svg picture
  cmp errors report
done

for out in /dev/stdout /dev/fd/1; do
  run -o $out | cmp - picture
  cmp errors report
done

# An advisory goes wherever the tables do.
run --advisory -o advised.svg > advised
grep -q '^VA ADVISORY' advised
run --advisory -o /dev/stdout | cmp - advised.svg
cmp errors advised

# Throwing both away prints nothing.
run -o /dev/null > /dev/null
cmp errors /dev/null

# A report that's lost on standard error is still lost output.
if [ -w /dev/full ]; then
  code=0
  "$PROGRAM" "$example" --at 10m > ash.svg 2> /dev/full || code=$?
  [ $code -eq 3 ]
fi
