#!/bin/sh
# Like test/no_panics.sh, but the program calls every method of Mask, on masks that aren't known
# until it runs. `Interval.length` can panic, so it has what README.md offers in its place.
# Run this from the project's top. It takes about a minute.
set -eu

. tests/importer.sh

cat > src/main.stet <<'END'
must not panic

import observatory/skymask { Interval, Mask, Request }

fn main() {
  [size_text, start_text, end_text] = Env.args() else return
  number = size_text.to_int() else return
  size = Size.of(number) else return
  start = start_text.to_int() else return
  end = end_text.to_int() else return

  period = Interval { start, end }
  high = Mask.from_intervals(size, [period])
  free = Mask.full(size).subtract(Mask.empty(size))
  mask = high.complement().merge(high).intersect(high)
  Console.print("{mask.count()} {mask.has(start)} {mask.word_count()} {mask == high}")
  for window in mask.windows(min_length: start) { Console.print("{window.end - window.start}") }
  if mask.first_fit(start, period, step: 60) is some(fit) { Console.print("{fit.start}") }

  request = Request { mask, length: start, setup: 10, visits: 2, step: 60, period }
  schedule = free.book([request]) catch refusal {
    Console.print("{refusal}")
    return
  }

  Console.print("{schedule.free.count()}")
}
END
for name in $(sed -n 's/^pub fn Mask\.\([a-z_]*\)(.*/\1/p' "$package"/*.stet); do
  grep -q "\.$name(" src/main.stet || { echo "the program doesn't call $name"; exit 1; }
done
stet release
test "$(out/main 1000 100 500 | tr '\n' ' ')" = "400 true 2 true 400 120 780 "
