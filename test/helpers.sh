# What the scripts in this folder share. Each runs the built program, $PROGRAM, in an empty folder.
set -eu

project="$(cd "$(dirname "$0")/.." && pwd)"
example="$project/examples/eyjafjallajokull.txt"

few_particles="ash: one particle is enough to put a cell above the limit, so try more --particles"
high_column="ash: the column rises above FL550, so use --band to see the ash up there"
high_drift="ash: some ash drifts above FL550, so use --band to see the ash up there"

# check_warned WARNING ARGUMENT...
# The report has to be what's on standard input, and standard error has to be just the warning.
check_warned() {
  warning=$1
  shift
  "$PROGRAM" "$@" < /dev/null > report 2> errors
  diff - report
  printf '%b' "${warning:+$warning\n}" | diff - errors
}

# check ARGUMENT...
# The same, with nothing on standard error.
check() { check_warned "" "$@"; }

# check_notes HIGH OFF
# So many maps have the note about FL550, and so many have the one about ash off the map.
check_notes() {
  [ "$(grep -c '>Ash above FL550 is left out<' ash.svg)" -eq "$1" ]
  [ "$(grep -c '>Ash off the map is left out<' ash.svg)" -eq "$2" ]
}

# check_refused EXIT_CODE PATTERN ARGUMENT...
# There has to be no report, and a message that begins with the pattern.
check_refused() {
  expected_code=$1 pattern=$2 code=0
  shift 2
  "$PROGRAM" "$@" < /dev/null > report 2> errors || code=$?
  [ "$code" -eq "$expected_code" ]
  cmp report /dev/null
  grep -q "^ash: $pattern" errors
}
