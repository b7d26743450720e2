# Reviews

## 2027-01-07, of commit 6670337
I found no wrong answer, and one bug of speed.

### What I tried
- 800,000 random rounds from a program that adds the package, against my own model on intervals, with and without AVX-512. Each round builds masks, chains operations on them, reads them, asks for first fits and books. Sizes ran from 0 to 2^56, with edges crowded around word boundaries, the last second and 2^34. Lengths, setups, gaps and steps ran up to the largest Int. Every answer agreed.
- 3 million intervals that were tied, reversed or shuffled, the README's two programs, and the demo with odd options and 100,000 targets.
- About 100 timed bookings of a year, with different steps, setups and visits, and with the clouds in the telescope's mask, the targets' masks or both.
- Callers written before the step, against the package before and after it.

### Bug: booking takes 10 s to over 2 minutes when the targets' masks have the clouds too
**Input.** Take `book_targets` in test/scale.stet, which has 5,000 targets and 200,000 clouds. Give each request a five-minute slew, and take the clouds out of its mask as well, as bench/plan.stet does when it plans:

```stet
mask = dark.intersect(sky.visibility(target)).intersect(free)
Request { mask, length: 60, setup: 300, visits: 4, gap: sky.day }
```

**The right answer** is the schedule in about a second. NOTES.md says that booking 5,000 targets for four short visits each, in bad weather, takes "about a second at most". It allows "some seconds" only for targets that are observable day and night. Without `.intersect(free)`, the same schedule does come in a second.

**What it did.** It gave that schedule in 10.7 s. These times are for `free.book(requests)` alone, with no step. In each row, the two schedules are equal.

| Targets | Setup | Without `.intersect(free)` | With it |
|-|-:|-:|-:|
| As above | 30 s | 0.2 s | 0.8 s |
| As above | 120 s, like the demo's | 0.5 s | 2.9 s |
| As above | 300 s | 1.0 s | 10.7 s |
| As above | 600 s | 0.8 s | 14 s |
| Observable all night (`dark`) | 600 s | 2.3 s | 57 s |
| Observable day and night (`Mask.full`) | 600 s | 4.2 s | 137 s |

The last two rows need 4 GB and 10 GB for the requests' masks. With the clouds only in the targets' masks, on a telescope that's always free, the third and fourth rows take 2.7 s and 5 s. README.md's "Size and speed" warns of none of this, and gives the worst case by the free mask's words alone.

### For the owner to decide
README.md or NOTES.md names each of these gaps. I tried them, and they could hurt a user.

1. **Whole minutes can turn an instant booking into a minute and a half.** Take a clear year, a telescope that's always free, and requests with a full mask, length 50 and setup 15. 100,000 of them take 0.04 s with no step, and 92 s with step 60. 5,000 with 50 visits a day apart take 0.05 s and 12 s. README.md gives 23 s for 50,000, which I confirmed, but you haven't been asked to accept it. On quarter hours, the day-and-night case that NOTES.md puts at 9 s took 10 to 11 s, with exposures of five minutes.
2. **Some callers do have to change,** though the ticket says that they needn't. A `match` on `first_fit`'s failure with the arms `:length` and `:period` compiled before the step, and is now refused. So is a pattern that lists the six old fields of a `Request`, which NOTES.md doesn't mention. The compiler reports both, so neither gives a wrong answer.
