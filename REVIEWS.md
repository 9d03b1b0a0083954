# Reviews

## 2027-01-06, at 1eef706
One bug was found. Each session below starts a fresh server at speed 0, on the built-in site unless it
says otherwise.

### Bug: a gusty closure that's seen only at its two ends can be far off, with no flag
    ADVANCE 560
    PLOT p1 FLUX 5
    PLOT p1 WIND 2
    LID p1 CLOSE 300
    ADVANCE 20
    VALVE p2 OPEN
    ADVANCE 235
    VALVE p1 OPEN
    ADVANCE 145
    RESULT 1

**The right answer** is a flux within 10% of 5, or the flag `poor`. The plot is steady and the chamber
is tight, so rule 6 in NOTES.md applies, and README.md says that its 10% covers gusts and "how much of
the closure the analyzer missed".

**The program gave** a rate that's 17% high, which is six of its own standard errors. With no flag, it
counts as usable for `TOTAL`.

    OK 1 p1 shut=560 opened=860 samples=21 flux=5.854 error=0.144 loss=8.5 r2=0.9999 flags=-

It isn't the rare miss from noise that NOTES.md allows, and that README.md puts at 1 in 50,000. Each
row is that closure repeated 1,000 times on one server, after `ADVANCE 100`:

| Flux | Wind | Valve leaves at | Comes back at | Had no flag | Of those, over 10% off | Worst |
|-|-|-|-|-|-|-|
| 5 | 2 | 20 s | 255 s | 94 | 10 | 21% |
| 5 | 1 | 20 s | 262 s | 235 | 15 | 20% |
| 20 | 8 | 20 s | 255 s | 61 | 12 | 21% |
| 5 | 2 | 30 s | 240 s | 490 | 1 | 11% |
| 5 | 2 | never | | 1,000 | 0 | 3% |

It takes valves that are switched by hand, and is worst with only a few early samples. The same timings
without gusts gave no such miss, and nor did closures that were seen whole.

### For the owner to decide
These are gaps that README.md or NOTES.md already names. Each was tried, and could hurt a user.
- **A leaking chamber's faint rate goes into its total.** After `PLOT p1 FLUX 0.25`, `PLOT p1 LEAK 1000`,
  `ROUND p1 120 EVERY 3600 TIMES 3` and `ADVANCE 9000`, all three results are `faint`. `TOTAL p1` gives
  `used=3 skipped=0 … mean=0.004857`, a fiftieth of the truth, and doesn't show that any were faint.
- **A tall chamber's faint rate can be far too small.** Take a chamber `a` of 200,000 mL over 1,000 cm²,
  with a 10 m tube and a limit of 3600. `PLOT a FLUX 1.5`, `LID a CLOSE 3600`, `ADVANCE 40`, `PUMP OFF`,
  `ADVANCE 3500`, `PUMP ON` and `ADVANCE 200` give `flux=0.915 error=0.001 … flags=faint`. The last
  ticket chose to keep this.
- **A leak that starts under a shut lid can spoil a usable rate.** `ADVANCE 30`, `LID p1 CLOSE 120`,
  `ADVANCE 40`, `PLOT p1 LEAK 20` and `ADVANCE 200` give `flux=2.211 error=0.027 … flags=leak`, for a
  true flux of 2.
- **A six-hourly round sits right on the default `GAP`,** so a pass that's late drops six hours from the
  total. After `ROUND p1 120 EVERY 21600`, `ROUND p2 120 IN 21500` and `ADVANCE 86400`, `TOTAL p1` has
  `used=4 skipped=0 covered=43121 … carbon=1.035334`. Without the second round, it has `covered=64775`
  and `carbon=1.549664`. Only `covered` shows the loss.
- **A lid that was shut with no time given can't be extended.** `LID p1 CLOSE`, `ADVANCE 10` and
  `LID p1 EXTEND 10` give `ERR limit`. This is the open question in NOTES.md.

### What else was tried, and held
- 720,000 random closures on steady plots: short, gusty, leaking, blank, taking up CO2, back to back and
  seen in part, in chambers from 5 cm to 30 m tall. About 180,000 gave a rate that's promised to be
  close, and the only 9 misses were of the kind above.
- 300 random sessions of valves, lids, rounds and extensions, with 31,000 closures. The pump, the limits
  and the airing kept their rules, and totals matched sums taken a second at a time. Replaying each with
  its hand closures set to their extended length gave the same replies, results and samples.
- Eight callers extending one lid at once, a restart on the same port, and the edge of `forgotten`
  after 104,000 closures.
- Numbers at and past 2^63, odd spellings of numbers, CRLF, bad UTF-8, lines that were cut short or at
  the size limit, an HTTP request, and site files that were cut short or had wrong or repeated keys.
- 64 chambers on 200 m tubes with 100 rounds, where a day took 0.2 s and speed 3600 kept up, and a
  round after 2^31 idle seconds.
