#!/bin/sh
# Checks that each of README.md's examples runs, and prints the text that's shown after it.
set -e
mkdir -p tmp
folder=$(mktemp -d tmp/readme_XXXXXX)
trap 'rm -r "$folder"' EXIT

# Inside this project, the package is imported without its scope.
sed 's|^import local/|import |' README.md | awk -v folder="$folder" '
  /^```stet/ { file = folder "/example_" ++count ".stet"; next }
  /^```text/ { file = folder "/example_" count ".txt"; next }
  /^```/ { file = "" }
  file { print > file }
'

for example in "$folder"/*.stet; do
  stet run "$example" > "$folder/printed"
  diff "${example%.stet}.txt" "$folder/printed"
done
