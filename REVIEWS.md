# Reviews

## 2027-01-07, of commit 6670337
I found no wrong answer, and one bug of speed.

### What I tried
- 800,000 random rounds from a program that adds the package, against my own model on intervals, with and without AVX-512. Each round builds masks, chains operations on them, reads them, asks for first fits and books. Sizes ran from 0 to 2^56, with edges crowded around word boundaries, the last second and 2^34. Lengths, setups, gaps and steps ran up to the largest Int. Every answer agreed.
- 3 million intervals that were tied, reversed or shuffled, the README's two programs, and the demo with odd options and 100,000 targets.
- About 100 timed bookings of a year, with different steps, setups and visits, and with the clouds in the telescope's mask, the targets' masks or both.
- Callers written before the step, against the package before and after it.

### Bug: booking takes 10 s to over 2 minutes when the targets' masks have the clouds too
**Input.** Take `book_targets` in test/scale.stet, which has 5,000 targets and 200,000 clouds. Give each request a five-minute slew, and take the clouds out of its mask as well, as bench/plan.stet does when it plans:

```stet
mask = dark.intersect(sky.visibility(target)).intersect(free)
Request { mask, length: 60, setup: 300, visits: 4, gap: sky.day }
```

**The right answer** is the schedule in about a second. NOTES.md says that booking 5,000 targets for four short visits each, in bad weather, takes "about a second at most". It allows "some seconds" only for targets that are observable day and night. Without `.intersect(free)`, the same schedule does come in a second.

**What it did.** It gave that schedule in 10.7 s. These times are for `free.book(requests)` alone, with no step. In each row, the two schedules are equal.

| Targets | Setup | Without `.intersect(free)` | With it |
|-|-:|-:|-:|
| As above | 30 s | 0.2 s | 0.8 s |
| As above | 120 s, like the demo's | 0.5 s | 2.9 s |
| As above | 300 s | 1.0 s | 10.7 s |
| As above | 600 s | 0.8 s | 14 s |
| Observable all night (`dark`) | 600 s | 2.3 s | 57 s |
| Observable day and night (`Mask.full`) | 600 s | 4.2 s | 137 s |

The last two rows need 4 GB and 10 GB for the requests' masks. With the clouds only in the targets' masks, on a telescope that's always free, the third and fourth rows take 2.7 s and 5 s. README.md's "Size and speed" warns of none of this, and gives the worst case by the free mask's words alone.

### For the owner to decide
README.md or NOTES.md names each of these gaps. I tried them, and they could hurt a user.

1. **Whole minutes can turn an instant booking into a minute and a half.** Take a clear year, a telescope that's always free, and requests with a full mask, length 50 and setup 15. 100,000 of them take 0.04 s with no step, and 92 s with step 60. 5,000 with 50 visits a day apart take 0.05 s and 12 s. README.md gives 23 s for 50,000, which I confirmed, but you haven't been asked to accept it. On quarter hours, the day-and-night case that NOTES.md puts at 9 s took 10 to 11 s, with exposures of five minutes.
2. **Some callers do have to change,** though the ticket says that they needn't. A `match` on `first_fit`'s failure with the arms `:length` and `:period` compiled before the step, and is now refused. So is a pattern that lists the six old fields of a `Request`, which NOTES.md doesn't mention. The compiler reports both, so neither gives a wrong answer.

## 2027-01-07, a second review, of commit 704f2fd
I found no new bug. The code hasn't changed since the review above, so its bug is still open.

### What I tried
- **Other builds.** A program that adds the package built, combined, read, searched and booked 3,000 random pairs of masks, ending around 2^31, 2^32, 2^34, 2^53 and 2^56. Its answers agreed with my own bit-by-bit model in Python. They were the same from a release, `--dev`, `--min`, JavaScript and Wasm, and under valgrind, which reported nothing. It builds for 64-bit ARM Linux, but I couldn't run that, or build it for a Mac or Windows.
- **Other callers.** Masks and a schedule as constants, 64 tasks that share masks, a mask combined with itself, and a program that gets the package both directly and through another one. A caller can also prove claims of its own from those of `complement`, `count` and `first_fit`.
- **The densest mask that the vector code takes:** 2^34 - 1 seconds, with an edge in each of its 2^29 groups. It was built, counted, combined, searched and booked correctly, in 24 s and 13 GB.
- **About 65 timed bookings** of other kinds: series of 30 to 100,000 visits, mixed lengths, a fixed cadence before ordinary targets, and 400,000 requests for one night each, which took about a second.
- **The demo,** with 100 seeds and six lengths. Every timetable was in order, with whole setups and exposures and no overlap. The benchmarks' best times were within twice the README's.

### For the owner to decide
None of these gives a wrong answer. README.md or NOTES.md names the gap behind each of the first three, but not what it costs.

1. **A program that says `must not panic` can't be released with the package.** `fn main() { Console.print("{Mask.full(1000).count()}") }` is enough: `stet release --thorough` says that `full` and `count` "may panic". Building from intervals, `complement`, `windows` and `book` are refused too. README.md says that no method panics, and that some checks that can't fail remain, and it's those checks that are reported. `must only panic explicitly` and `must terminate` both release.
2. **A large size makes the same seconds 40 to 280 times slower to intersect.** Someone might choose 2^56 for a calendar with no end. With a year of 200,000 clouds, intersecting and counting 5,000 targets takes 0.24 s at size 2^34 - 1, and 10 s at 2^34 or 2^56. Cutting out one day 5,000 times takes 0.04 s, and 9 to 11 s. Booking takes at most twice as long.
3. **Long series are slow, even when nothing is booked.** Take the 5,000 targets of bench/book.stet, a telescope that's always free, length 10, setup 2 and gap 60. With 1,000 visits each, booking takes 6 s. With 100,000 it takes 23 s, and places none. NOTES.md lets time follow the visits, but README.md gives the worst case as the requests times the free mask's words, of which there are 2 here at the start.
4. **The demo has two nights called "Dec 31".** `--seed 5 --minutes 1` prints "The night of Dec 31", with an exposure at 00:02. That's two minutes into January 1, at the start of the year, but it reads as the year's last night.
