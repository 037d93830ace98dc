#!/bin/sh
# Each command that README.md shows in a console block prints just what's shown below it.
set -eu
project=$(dirname "$0")/..

awk '
  /^```/ { in_block = ($0 == "```console"); if (in_block) count++; next }
  in_block && sub(/^\$ tmp\/main /, "") { print > (count ".args"); next }
  in_block { print > (count ".shown") }
' "$project/README.md"

cp -R "$project/example" .
for args in *.args; do
  arguments=$(cat "$args")
  "$PROGRAM" $arguments > out 2>&1
  diff "${args%.args}.shown" out
done
