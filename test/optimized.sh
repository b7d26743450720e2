#!/bin/sh
# Other tests run the vector code a lane at a time. This runs the real instructions: the widest that
# the processor has, and then those of one without AVX-512.
set -eu

stet test --optimized

for script in any_size whole_year large_sizes days few_windows; do
  for flag in "" --no-avx512; do
    stet build "test/$script.stet" $flag -o "tmp/$script$flag"
    "tmp/$script$flag"
  done
done
