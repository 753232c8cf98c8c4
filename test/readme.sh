#!/bin/sh
# Each command that README.md shows after a $ prints just what's shown below it.
. "$(dirname "$0")/helpers.sh"

ln -s "$project/examples" examples

# A command's output runs up to the next line of prose.
awk '
  /^[^ ]/ { shown = "" }
  shown { print substr($0, 5) > shown }
  sub(/^    \$ out\/ash /, "") { print > (NR ".arguments"); shown = NR ".shown" }
' "$project/README.md"

for file in *.arguments; do
  arguments=$(cat "$file")
  printf '%s\n' "$(cat "${file%.*}.shown")" | check $arguments
done
