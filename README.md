# Soil chamber gas sampler

A TCP server that plays a set of soil chambers, joined by long tubes to one CO2 analyzer. Callers
schedule rounds, move lids and switch valves. The server carries the air down each tube, with delay
and mixing, fits the rise under each shut lid, and gives a rate, flagging leaks and poor fits. It
adds those rates up into each plot's carbon.

    stet build
    tmp/main --listen 127.0.0.1:7700 --speed 0

`--speed N` plays N of the instrument's seconds in each real one, up to 3600, and is 1 by default.
At 0, time moves only by `ADVANCE`, and a session always gives the same replies. There's no sign-in,
so anyone who can reach the address can work the instrument. Nothing is saved when it stops.

Connect with any line client, and type what follows each `>`:

    > PLOT p2 LEAK 40
    OK
    > PLOT p3 WIND 20
    OK
    > ROUND p1,p2,p3,p8 120
    OK 1
    > ADVANCE 100
    OK 100
    > STATUS
    OK time=100 valve=p1 pump=on air=clear ppm=445.844 round=1
    > ADVANCE 800
    OK 900
    > RESULTS
    OK 4
    1 p1 shut=25 opened=145 samples=101 flux=1.991 error=0.018 loss=1.4 r2=0.9998 flags=-
    2 p2 shut=176 opened=296 samples=98 flux=2.459 error=0.026 loss=40.4 r2=0.9996 flags=leak
    3 p3 shut=334 opened=454 samples=98 flux=3.835 error=1.915 loss=24.3 r2=0.8838 flags=poor
    4 p8 shut=532 opened=652 samples=98 flux=5.522 error=0.020 loss=2.1 r2=1.0000 flags=-

The true fluxes were 2, 2.5, 3 and 5.5.

## The protocol
A request is one line. The reply is `OK …` or `ERR word explanation`, and a listing is `OK n`
followed by n lines. A rejected request changes nothing. A line that isn't a command, even an empty
one, also closes the connection. Times are in the instrument's seconds, from its start.

| Request | What it does |
|-|-|
| `STATUS` | Shows the time, the open valve, the pump, whether the line is `clear` or `stale`, the analyzer's reading and the running round |
| `CHAMBERS` | Lists the chambers, each with its lid `open`, `shut` or `airing` |
| `VALVE name OPEN` | Switches to this chamber, closing the valve that was open |
| `VALVE name CLOSE` | Closes it. That's refused while the pump draws through it |
| `PUMP ON`, `PUMP OFF` | Starting is refused while every valve is closed |
| `LID name CLOSE [seconds]` | Begins a closure and returns its id. The lid opens by itself after that long, or at its limit |
| `LID name EXTEND seconds` | Puts off a shut lid's opening by that long, and returns the time at which it will now open (see below) |
| `LID name OPEN` | Opens it now |
| `ROUND names seconds [IN s] [EVERY s] [TIMES n]` | Schedules a round and returns its id. For each chamber in `a,b,c`, or `*` for all, it switches the valve, clears the line, shuts the lid for that long and drains the tube. `EVERY` without `TIMES` repeats until it's canceled |
| `ROUNDS`, `CANCEL id` | Lists the unfinished rounds, or drops one |
| `RESULT id` | Shows a closure's result, or `pending` |
| `RESULTS [after]` | Lists up to 100 closures, in order of id |
| `SAMPLES id` | Lists the time and ppm of each reading that entered a closure's fit |
| `TOTAL names [FROM t] [TO t] [GAP s]` | Lists the carbon that each plot in `a,b,c`, or `*` for all, gave off |
| `PLOT name` | Shows the truth about a plot, which the fit never sees |
| `PLOT name FLUX x` | Sets what its soil gives off, from -100 to 100 µmol/m²/s |
| `PLOT name LEAK x` | Sets how much of its air leaks while it's shut, from 0 to 1000% a minute |
| `PLOT name WIND x` | Sets the size of its gusts, from 0 to 100 ppm |
| `ADVANCE seconds` | At speed 0, plays up to a day |

### Rounds that wait
One round runs at a time, so one can keep another waiting. A repeating round that's kept waiting past
its next start, or overruns it, is due again as soon as it ends. It doesn't make up the starts that it
missed, and **it stays off its old timetable**, since its period is then counted from that time.

### Extending a closure
`EXTEND` takes 1 to 3600 seconds, counted from when the lid was going to open, and may be given more
than once. The closure keeps its id. Its result, its samples and the airing afterwards are as if it had
been set for the longer time from the start. It works on a round's lid, and while a round is due. The
round waits, and its other closures keep their own length.

A lid that isn't shut is refused with `open`, even if its result is still pending. An extension that
would make the whole closure longer than the lid's limit is refused with `limit`. So a lid that was
shut with no time given can't be extended.

## Results
A reading enters a fit only once its chamber has fed the analyzer, without a break, for its tube's
delay (a second for every 2 m) and 20 s more. If the readings ranged over more than 200 ppm in that
time, the line takes up to 20 s longer to clear, until what's left of the old air is lost in the
analyzer's noise of 0.2 ppm.

The readings are moved back by the tube's delay, so on a long tube they go on arriving after the lid
opens. Air from a closure's first 15 s is left out, and so is any from its last 8 s that was still in
the tube when the lid opened. The fit is a rise that may level off, and the rate comes from its slope
at the moment that the lid shut.

`flux` is in µmol/m²/s, and `error` is its standard error, or `-` if the samples set no bound on it.
They have three decimal places, or six if the flux is smaller than 0.1. `loss` is how fast the chamber
lost its air, in percent a minute, of which the soil accounts for about 2.

| Flag | Meaning |
|-|-|
| `leak` | The loss is over 10, and over its own margin (see below). The rate allows for it |
| `poor` | The error is 3% of the flux or more, as with gusts, a short closure or hardly any rise. Or the doubt is 5% or more, or the margin is 9% or more. Or the loss is over 10, but not over its margin |
| `faint` | It would be `poor` alone, but a straight line gives a small, sure rate (see below) |
| `few` | There were under 10 samples, so there's no rate |

A closure with a reading under 10 ppm is `poor`, and never `leak`. Its soil may have taken up all the
CO2, and the fall then levels off just as if the chamber leaked.

The doubt catches errors that leave no scatter. Followed back to the lid's shutting, the fitted curve
should begin at outdoor air, and the doubt is how far off the flux may be if it doesn't. That happens
when a closure was only seen near its end, or began with the last one's air still in the chamber.
Readings that stray from the curve for long stretches raise the doubt too, as when a leak starts or
stops while the lid is shut.

### Gusts
A gust lingers in the analyzer for several readings, so it can bend a curve and leave little scatter.
The wind is judged from the scatter beyond the analyzer's own noise, allowing for how much of it the
fit took up, and `error` is the standard error in that wind.

A few samples can look calm by chance. So a number's *margin* is three standard errors in the
strongest wind that the samples could well be hiding. The flux has a second one: how far it is from
the flux that the samples would give in a tight chamber, plus that flux's margin. The smaller counts.

So a short closure, or one that's seen in part, is usable only if its rise is strong or looks like a
tight chamber's. Closures near the limits pay for this even in still air. One in four of 60 s on p8 is
`poor`, and so is any of 120 s on p1 with a flux of 1 and a leak of 40. A longer closure mends that.

Misses remain. These are from steady plots, in setups that were chosen to be misleading:

| Miss | Over 1,000 or more random gusty setups | In the worst that was found |
|-|-|-|
| Usable and over 10% off, in a tight chamber | 1 closure in 140,000, or 1 in 25,000 usable ones | About 1 closure in 5,000 |
| The same with a slight leak, seen at its two ends | | 1 closure in 2,000, but 1 in 6 of the few usable ones |
| `faint` and over 0.1 off, in a tight chamber | None in 500,000 closures, of which 43,000 were faint | None |
| `leak` in a tight chamber | 1 closure in 4,000 | About 1 in 200 |
| A curve's flux over three of its `error` off, in a tight chamber | 1 closure in 200 | About 1 in 17 |

### Faint rates
Cold or dry soil gives too small a rise for a curve. So where a closure would be flagged `poor` alone,
a straight line is fitted to the same samples, by ordinary least squares. The closure is `faint`
instead if all of these hold:
- The line's flux is strictly between -1 and 1, and its `error`, which allows for gusts, is under 0.01.
- The residuals' standard deviation is under 0.3 ppm.
- Followed back to the lid's shutting, the line is less than 0.3 ppm from outdoor air.
- If the chamber is up to a meter tall, the soil's own loss and the line's margin together can't take
  its flux 0.1 off. This matters for long closures, and for ones that were seen only in part. A taller
  chamber's faint rate from such a closure may be far too small.

Its result shows the line's flux, error and r2, with `loss=-`. **Such readings can't show a leak, so a
leaking chamber's faint rate may be far too small.** That includes a closure whose loss was over 10
but not over its margin, since that one would be `poor` alone.

## Totals
`TOTAL` gives a line for each plot, in the order named. Its options may come in any order, and are 0,
now and 25200 by default. TO may be in the future, but not before FROM, and GAP is from 1 second to
366 days. It changes nothing, and works during a round.

    p1 used=2 skipped=1 covered=7200 mean=3.993000 carbon=0.345311

A rate is usable if it has no flag, only `leak`, or `faint`. It stands, unrounded, at the time when
its lid shut. The flux runs in a straight line between a plot's successive usable rates, if they're at
most GAP seconds apart. Longer gaps aren't covered, nor is time before the first rate or after the
last. FROM and TO cut those lines, so a rate outside the window can contribute.

| Field | Meaning |
|-|-|
| `used`, `skipped` | The plot's usable and other results that shut at or after FROM and before TO. Pending closures play no part |
| `covered` | The window's covered seconds |
| `mean` | The flux averaged over them, or `-` if there are none |
| `carbon` | Their total in grams per m², at 12.011 g/mol, or `-`. It's negative for uptake |

**A total counts the time across `poor` closures as covered,** if the usable rates on either side are
at most GAP apart. Whatever the soil did meanwhile is missed, and only `skipped` hints at it. Nor does
a total show how many of its rates were `faint`.

The latest 100,000 results are kept. Once `RESULTS` no longer starts at 1, a total is refused with
`forgotten` unless FROM is at least GAP after the shutting of the first closure that it lists.

## Your own site
There are eight built-in chambers, p1 to p8. `--site FILE` replaces them with up to 64:

    {
      "temperature_c": 8.5,
      "pressure_kpa": 92,
      "chambers": [
        {"name": "bog", "tube_m": 75, "volume_ml": 20000, "area_cm2": 1000, "lid_limit_s": 600},
        {"name": "ridge", "tube_m": 12}
      ]
    }

A chamber needs only a name and a tube, of up to 200 m. The defaults are 20 °C, 101.325 kPa, 4000 mL,
318 cm² and a limit of 300 s, which may be raised to 3600.

## What's proved
These hold for any sequence of commands and rounds.
- At most one valve is open, and exactly one whenever the pump runs. So the pump never pulls against
  closed valves. In each second of pumping, air is drawn from that valve's chamber and no other.
- A reading enters a fit only after its own chamber, and no other, has fed the analyzer for its tube's
  delay and 20 s more. The longer wait after very different air, and that the air has then cleared,
  are only tested.
- No lid stays shut past its limit, counted in the instrument's seconds. Keeping those in step with
  real time is only tested.
- A closure can be extended just when its lid is shut and the whole closure would be within the limit.
  That moves the time set for its opening by the seconds asked for, and changes nothing else in it. It
  never shuts a lid that has opened, or changes when another shut lid opens. That the lid then stays
  shut until that time, and that a round allows the extension and waits for it, are only tested.
- Every closure is pending for no longer than its lid's limit plus its tube's delay, and then gets
  exactly one result. It can be looked up until as many later closures have begun as the server keeps
  results for. That this number is 100,000 is only tested.
- A result has a rate just when it has 10 samples or more, and its flags follow from its numbers by
  the limits under "Results". One whose fitted loss is over 10 always has a flag. Every closure that
  would be `poor` alone also gets a straight line, through the same samples. That the numbers are
  right, and so that a rate with no flag is close to the truth, is only tested.
- A plot's carbon and covered seconds come from its own usable rates alone, and never from a `poor`,
  `few` or pending closure. Splitting a window at any second gives two whose covered seconds sum to
  the whole's. That the amount of carbon is right, and adds up in the same way, is only tested.

For all of these, reading a request, handing it to the proved code and writing the reply are only
tested. The proofs also say nothing of a request or a second that ends in a panic, which is an
internal error. That none does is only tested.

## What's only tested
- For every length of tube, a sample holds under a thousandth of the old air, and under 0.2 ppm of it.
- A closure gets all the readings that it should, and they're moved back by the right time.
- An extended closure has the same result, samples and airing as one that was set for that long from
  the start.
- A rate with no flag, or only `leak`, is within 10% of the soil's true flux, over thousands of random
  closures. They vary the chambers, weather, fluxes, leaks, gusts and times, what came before, and
  how much of the closure the analyzer missed. The readings are noisy, so this is very likely and not
  certain. It doesn't always hold if a plot's flux or leak changes while its lid is shut: about
  1 rate in 170 is then further off if it's the leak, and up to 1 in 250 if it's the flux.
- A faint rate from a steady plot, in a tight chamber up to a meter tall, is within 0.1 of the true
  flux, over random closures of the same kinds. That too is very likely and not certain.
- In tight chambers, both of those are also checked on repeats of gusty closures that are short, follow
  a long one or are seen only at their two ends. So is how seldom such a chamber is called leaky, or a
  flux is three errors off. "Gusts" has the numbers.
- On the built-in site, at least 98% of 120 s closures are usable in still air, as are those of p1 back
  to back or at a flux of 0.3, p2 with a leak of 40, and 300 s on p1 in a wind of 1.
- By default, a total covers all the time between usable rates that are up to seven hours apart.
- A total agrees with one that's added up a second at a time. If results have been forgotten, it's
  either refused or the same as if they hadn't been.
- `TOTAL *` takes under a second on 64 chambers and 100,000 results.
- The air's physics, the fit and its errors, the scheduling of rounds and the protocol.

`stet prove` checks the proofs, and `stet test --scripts` runs the tests. For a longer search for a
wrong rate, run test/trust.py with `PROGRAM` set to the built server, a free `PORT` and `SITES=1000`.
test/faint.py searches the faint rates in the same way, and test/gusts.py, with `SETUPS=2000`, the
setups where gusts mislead most. Expect a long search to find a few.
