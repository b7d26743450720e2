#!/bin/sh
# Checks that each program in README.md prints the text that follows it.
set -eu

rm -rf tmp/readme
mkdir -p tmp/readme

# Within its own project, the package has no scope.
sed 's|^import observatory/|import |' README.md | awk '
  /^```stet/ { file = "tmp/readme/example" ++count ".stet"; next }
  /^```text/ { file = "tmp/readme/example" count ".txt"; next }
  /^```/ { file = "" }
  file { print > file }
'

for example in tmp/readme/*.stet; do
  stet run "$example" > tmp/readme/printed
  diff "${example%.stet}.txt" tmp/readme/printed
done
