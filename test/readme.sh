#!/bin/sh
# Each of README.md's examples runs, and prints the text that follows it.
set -eu

mkdir -p tmp
folder=$(mktemp -d tmp/readme.XXXXXX)
trap 'rm -rf "$folder"' EXIT

# Inside the package, it's imported as `layers`.
sed 's|^import ui/layers|import layers|' README.md | awk -v folder="$folder" '
  /^```stet$/ { file = folder "/example" ++count ".stet"; next }
  /^```text$/ { file = folder "/example" count ".expected"; next }
  /^```$/ { file = ""; next }
  file { print > file }
'

for example in "$folder"/*.stet; do
  stet run "$example" > "$folder/printed"
  diff "${example%.stet}.expected" "$folder/printed"
done
