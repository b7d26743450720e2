#!/bin/sh
# Checks that a program that says `must not panic` can be released with the package. It takes a
# project of its own to show that, since a release treats a package's guards unlike its own.
set -eu

. tests/importer.sh

cat > src/main.stet <<'END'
must not panic

import observatory/skymask { Mask }

fn main() { Console.print("{Mask.full(1000).count()}") }
END
stet release
test "$(out/main)" = 1000
