#!/bin/sh
# The first example, with the usual options.
. "$(dirname "$0")/helpers.sh"

"$PROGRAM" "$example" > first
"$PROGRAM" "$example" --out second.svg > second
cmp first second
cmp ash.svg second.svg

# Nothing is left out of this picture, so it has no notes and no room for any.
[ "$(cksum < ash.svg)" = "3407463578 59266" ]

# The ledger has three rows, and each of them balances.
tr -d , < first | awk '/^T\+/ && NF == 5 { rows++; if ($2 != $3 + $4 + $5) bad = 1 } END { exit bad || rows != 3 }'

# With this many times, the cores hand batches on from leg to leg. That changes none of the rows.
"$PROGRAM" "$example" $(for minute in $(seq 6 6 1080); do echo "--at ${minute}m"; done) > many
[ "$(grep -E '^T\+(06|12|18):00' many | tr -s ' ')" = "$(grep '^T+' first | tr -s ' ')" ]

# A picture that's sent to standard output is the same picture.
"$PROGRAM" "$example" --out /dev/stdout > printed.svg
cmp second.svg printed.svg
