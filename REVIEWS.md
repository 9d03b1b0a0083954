# Reviews

## 2027-01-06, at 1eef706
One bug was found. Each session below starts a fresh server at speed 0, on the built-in site unless it
says otherwise.

### Bug: a gusty closure that's seen only at its two ends can be far off, with no flag
    ADVANCE 560
    PLOT p1 FLUX 5
    PLOT p1 WIND 2
    LID p1 CLOSE 300
    ADVANCE 20
    VALVE p2 OPEN
    ADVANCE 235
    VALVE p1 OPEN
    ADVANCE 145
    RESULT 1

**The right answer** is a flux within 10% of 5, or the flag `poor`. The plot is steady and the chamber
is tight, so rule 6 in NOTES.md applies, and README.md says that its 10% covers gusts and "how much of
the closure the analyzer missed".

**The program gave** a rate that's 17% high, which is six of its own standard errors. With no flag, it
counts as usable for `TOTAL`.

    OK 1 p1 shut=560 opened=860 samples=21 flux=5.854 error=0.144 loss=8.5 r2=0.9999 flags=-

It isn't the rare miss from noise that NOTES.md allows, and that README.md puts at 1 in 50,000. Each
row is that closure repeated 1,000 times on one server, after `ADVANCE 100`:

| Flux | Wind | Valve leaves at | Comes back at | Had no flag | Of those, over 10% off | Worst |
|-|-|-|-|-|-|-|
| 5 | 2 | 20 s | 255 s | 94 | 10 | 21% |
| 5 | 1 | 20 s | 262 s | 235 | 15 | 20% |
| 20 | 8 | 20 s | 255 s | 61 | 12 | 21% |
| 5 | 2 | 30 s | 240 s | 490 | 1 | 11% |
| 5 | 2 | never | | 1,000 | 0 | 3% |

It takes valves that are switched by hand, and is worst with only a few early samples. The same timings
without gusts gave no such miss, and nor did closures that were seen whole.

### For the owner to decide
These are gaps that README.md or NOTES.md already names. Each was tried, and could hurt a user.
- **A leaking chamber's faint rate goes into its total.** After `PLOT p1 FLUX 0.25`, `PLOT p1 LEAK 1000`,
  `ROUND p1 120 EVERY 3600 TIMES 3` and `ADVANCE 9000`, all three results are `faint`. `TOTAL p1` gives
  `used=3 skipped=0 … mean=0.004857`, a fiftieth of the truth, and doesn't show that any were faint.
- **A tall chamber's faint rate can be far too small.** Take a chamber `a` of 200,000 mL over 1,000 cm²,
  with a 10 m tube and a limit of 3600. `PLOT a FLUX 1.5`, `LID a CLOSE 3600`, `ADVANCE 40`, `PUMP OFF`,
  `ADVANCE 3500`, `PUMP ON` and `ADVANCE 200` give `flux=0.915 error=0.001 … flags=faint`. The last
  ticket chose to keep this.
- **A leak that starts under a shut lid can spoil a usable rate.** `ADVANCE 30`, `LID p1 CLOSE 120`,
  `ADVANCE 40`, `PLOT p1 LEAK 20` and `ADVANCE 200` give `flux=2.211 error=0.027 … flags=leak`, for a
  true flux of 2.
- **A six-hourly round sits right on the default `GAP`,** so a pass that's late drops six hours from the
  total. After `ROUND p1 120 EVERY 21600`, `ROUND p2 120 IN 21500` and `ADVANCE 86400`, `TOTAL p1` has
  `used=4 skipped=0 covered=43121 … carbon=1.035334`. Without the second round, it has `covered=64775`
  and `carbon=1.549664`. Only `covered` shows the loss.
- **A lid that was shut with no time given can't be extended.** `LID p1 CLOSE`, `ADVANCE 10` and
  `LID p1 EXTEND 10` give `ERR limit`. This is the open question in NOTES.md.

### What else was tried, and held
- 720,000 random closures on steady plots: short, gusty, leaking, blank, taking up CO2, back to back and
  seen in part, in chambers from 5 cm to 30 m tall. About 180,000 gave a rate that's promised to be
  close, and the only 9 misses were of the kind above.
- 300 random sessions of valves, lids, rounds and extensions, with 31,000 closures. The pump, the limits
  and the airing kept their rules, and totals matched sums taken a second at a time. Replaying each with
  its hand closures set to their extended length gave the same replies, results and samples.
- Eight callers extending one lid at once, a restart on the same port, and the edge of `forgotten`
  after 104,000 closures.
- Numbers at and past 2^63, odd spellings of numbers, CRLF, bad UTF-8, lines that were cut short or at
  the size limit, an HTTP request, and site files that were cut short or had wrong or repeated keys.
- 64 chambers on 200 m tubes with 100 rounds, where a day took 0.2 s and speed 3600 kept up, and a
  round after 2^31 idle seconds.

## 2027-01-07, at 7cea19e
Three more bugs were found, and the one above is still open. The last review drew its closures at
random. This one repeated each setup hundreds or thousands of times, and varied it toward the misses.
Each session starts a fresh server at speed 0, on the built-in site unless it says otherwise.

### Bug 1: a short closure straight after a long one can be over 10% off, and still be usable
It needs only rounds, a steady plot in a tight chamber, and mild gusts. The closure is seen whole.

    ADVANCE 1187
    PLOT p1 FLUX 15
    PLOT p1 WIND 1
    ROUND p1 300
    ROUND p1 45
    ADVANCE 500
    RESULT 2

It can also have no flag at all. The true flux here is 2, and the site is
`{"chambers": [{"name": "a", "tube_m": 6, "volume_ml": 25000, "area_cm2": 1000, "lid_limit_s": 3600}]}`.

    ADVANCE 20308
    PLOT a WIND 1
    ROUND a 2400
    ROUND a 180
    ADVANCE 3000
    RESULT 2

**The right answer** is a flux within 10% of the truth, or `poor`. README.md promises that for a rate
with no flag or only `leak`, whatever "came before", and rule 6 in NOTES.md applies to the second.

**The program gave** two rates that are 13% high, and that `TOTAL` uses. The first also calls a tight
chamber leaky.

    OK 2 p1 shut=1517 opened=1562 samples=26 flux=16.997 error=0.402 loss=36.3 r2=0.9998 flags=leak
    OK 2 a shut=22738 opened=22918 samples=163 flux=2.255 error=0.057 loss=9.5 r2=0.9980 flags=-

Each row is 5,000 such pairs, and counts the second closures. README.md expects 1 miss in 50,000. With
the lid open for 300 s or more between the two, the same rows had no miss in 2,294 usable rates.

| Chamber | Flux | Wind | Closures | Usable | Of those, over 10% off | Worst |
|-|-|-|-|-|-|-|
| p1 | 15 | 1 | 300 s, then 45 s | 696 | 22 | 12% |
| p4 | 20 | 1 | 300 s, then 40 s | 415 | 42 | 14% |
| a | 2 | 1 | 2,400 s, then 180 s | 65 | 11 | 13% |

### Bug 2: a gusty faint closure that's seen only at its two ends can be over 0.1 off
This is like the last review's bug, but breaks rule 7, and the rate is the straight line's. The site is
`{"chambers": [{"name": "a", "tube_m": 100, "volume_ml": 100000, "area_cm2": 1000, "lid_limit_s": 600}]}`.

    ADVANCE 930
    PLOT a FLUX 0.95
    PLOT a WIND 1
    LID a CLOSE 450
    ADVANCE 71
    PUMP OFF
    ADVANCE 342
    PUMP ON
    ADVANCE 200
    RESULT 1

**The right answer** is a flux from 0.85 to 1.05, or `poor`, since the plot is steady and the chamber
is tight and a meter tall.

**The program gave** this:

    OK 1 a shut=930 opened=1380 samples=17 flux=0.832 error=0.008 loss=- r2=0.9986 flags=faint

In 5,000 repeats, 289 were `faint`, and 18 of those were over 0.1 off. Without the gusts, none of 2,915
was. Chambers 50 cm tall missed too, as did ones on 10 m tubes, and the worst seen was 0.17 off.

### Bug 3: mild gusts often get a tight chamber flagged `leak` in a short closure
    ADVANCE 192
    PLOT p8 WIND 1
    ROUND p8 60
    ADVANCE 300
    RESULT 1

**The right answer** is `poor` alone. p8 doesn't leak, so its loss is about 2, and README.md's test of
three standard errors should let through about 1 such closure in 700.

**The program gave** this, for a true flux of 5.5:

    OK 1 p8 shut=262 opened=322 samples=38 flux=6.900 error=0.401 loss=44.3 r2=0.9991 flags=leak,poor

Of 5,000 such closures, 1,000 s apart, 284 had `leak`, or 1 in 18. So did 389 at 45 s, and 671 at 35 s
with a wind of 3, but none at 120 s. The `error` that's shown is too small as well: 185 of the 60 s
rates were over three of it from the truth, where about 14 should be. This is the least of the three,
as nearly all are also `poor` and stay out of totals, but it sends someone to mend a sound chamber.

### For the owner to decide
README.md or NOTES.md already allows each of these.
- **A flux that drops under a shut lid reads as a higher one, and a leak.** `ADVANCE 30`,
  `LID p1 CLOSE 120`, `ADVANCE 60`, `PLOT p1 FLUX 1.8` and `ADVANCE 200` give
  `flux=2.141 error=0.018 loss=13.7 … flags=leak`, from a tight chamber whose flux went from 2 to 1.8.
- **A repeating round that's kept waiting past its next start loses its timetable for good.** After
  `ROUND p1 120 EVERY 600`, `ADVANCE 700`, `ROUND * 300` and `ADVANCE 5000`, its lid shuts at 3649, 3799,
  4370 and 4970, and never goes back to multiples of 600.
- **A total bridges `poor` closures, and counts that time as covered.** `ROUND p1 120 EVERY 3600`,
  `ADVANCE 1800`, `PLOT p1 FLUX 8`, `PLOT p1 WIND 30`, `ADVANCE 16000`, `PLOT p1 FLUX 2`, `PLOT p1 WIND 0`
  and `ADVANCE 4000` give `used=3 skipped=4 covered=21575 mean=2.003069`, where the true mean is 6.4.
  Only `skipped` hints at it.

### What else was tried, and held
- Soil that takes up all its chamber's CO2, under gusts of 20 to 100 ppm that could hide the low
  readings. None of 240,000 closures gave a usable rate.
- A million well-aired, gusty closures that were seen whole, of 26 to 300 s. Only two usable rates
  were over 10% off, both from 32 s closures on a 200 m tube.
- Faint rates after leftover air, which came to 0.097 off and no further.
- Speed 3600 with a caller that never reads, and the process stopped for 5 s. The clock caught up, and
  no closure ran long.
- A million closures on one server, whose memory stayed at 25 MB.
- Opening a round's lid, canceling twice, a closure of no seconds, and a round that starts with the
  pump off and every valve closed.
- Site files that came through a link or a pipe, began with a byte order mark, were empty, were a
  folder or held the site twice.
