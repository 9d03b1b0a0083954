# Soil chamber gas sampler

Ecologists measure how soil breathes by shutting a lid over it and watching CO2 build up. This program
is a TCP server that plays such an instrument, so you can try out a measuring schedule, or a program
that drives one, on plots whose true emissions you know.

Each plot of soil has a chamber with a lid, and a long tube joins each chamber to the one analyzer
that they share. The server carries the air down the tubes, with delay and mixing. One shutting of a
lid is a *closure*. From its readings the server works out a rate, or *flux*, in µmol/m²/s, and flags
it if there's a leak or a poor fit. It then adds a plot's rates up into the carbon that it gave off.

## Measuring a day's carbon
Build the server and start it:

    stet build
    tmp/main --listen 127.0.0.1:7700 --speed 0

`--speed N` plays N of the instrument's seconds in each real one, up to 3600, and is 1 by default.
At 0, time moves only by `ADVANCE`, and a session always gives the same replies. There's no sign-in,
so anyone who can reach the address can work the instrument. Nothing is saved when it stops.

Connect with any line client, such as `nc 127.0.0.1 7700`, and type what follows each `>`. The plots p1
to p4 start with true fluxes of 2, 2.5, 3 and 3.5. To see some flags, give p2 a leak, p3 gusts of wind
and p4 a very small flux:

    > PLOT p2 LEAK 40
    OK
    > PLOT p3 WIND 20
    OK
    > PLOT p4 FLUX 0.3
    OK

A *round* measures chambers in turn, and works the valves and lids for you. This one shuts each lid
for 120 s, and repeats every hour. Play its first quarter of an hour, and list the results:

    > ROUND p1,p2,p3,p4 120 EVERY 3600
    OK 1
    > ADVANCE 900
    OK 900
    > RESULTS
    OK 4
    1 p1 shut=25 opened=145 samples=101 flux=1.991 error=0.018 loss=1.4 r2=0.9998 flags=-
    2 p2 shut=176 opened=296 samples=98 flux=2.459 error=0.026 loss=40.4 r2=0.9996 flags=leak
    3 p3 shut=334 opened=454 samples=98 flux=3.835 error=1.915 loss=24.3 r2=0.8838 flags=poor
    4 p4 shut=502 opened=622 samples=98 flux=0.297 error=0.006 loss=- r2=0.9818 flags=faint

Now let the wind drop, play the rest of the day, and ask for each plot's total:

    > PLOT p3 WIND 0
    OK
    > ADVANCE 85500
    OK 86400
    > TOTAL p1,p2,p3,p4
    OK 4
    p1 used=24 skipped=0 covered=82800 mean=1.998485 carbon=1.987515
    p2 used=24 skipped=0 covered=82800 mean=2.505232 carbon=2.491480
    p3 used=23 skipped=1 covered=79200 mean=3.006839 carbon=2.860319
    p4 used=24 skipped=0 covered=82800 mean=0.295101 carbon=0.293481

So p1 gave off 1.99 g of carbon per m² in the 82,800 s between its first rate and its last. The first
closure of p3 was `poor`, so its total begins an hour later. The round goes on until `CANCEL 1`.

## What to do about a flag
| Flag | What it means | Does it count in a total? | What to do |
|-|-|-|-|
| `-` | There's no flag, and the fit is good. | Yes | Use the rate. |
| `leak` | The chamber lost air faster than its soil explains. | Yes, unless it's also `poor` | Mend the chamber's seal. The rate allows for the leak, so you can use it meanwhile. |
| `poor` | The readings don't pin the rate down, or can't tell whether there's a leak. | No | Don't use the rate. Measure again with a longer closure or in calmer air, and keep the analyzer on that chamber throughout. If the soil took up all the CO2, use a shorter closure. |
| `faint` | The rise was too small for a curve, so the rate comes from a straight line. | Yes | Use the rate only if you know that the chamber is tight, since these readings can't show a leak. A longer closure may give a curve. |
| `few` | The closure had under 10 samples, so there's no rate. | No | Keep the lid shut for longer, with its valve open and the pump on. |

Flags come from the readings alone. If a plot's flux or leak changes while its lid is shut, its rate
can be off and still count, and a flux that drops can pass for a leak.

## The protocol
A request is one line. The reply is `OK …` or `ERR word explanation`, and a listing is `OK n`
followed by n lines. A rejected request changes nothing. A line that isn't a command, even an empty
one, also closes the connection. Times are in the instrument's seconds, from its start.

| Request | What it does |
|-|-|
| `STATUS` | Shows the time, the open valve, the pump, whether the line is `clear` or `stale`, the analyzer's reading and the running round |
| `CHAMBERS` | Lists the chambers, each with its lid `open`, `shut` or `airing` |
| `VALVE name OPEN` | Switches to this chamber, closing the valve that was open |
| `VALVE name CLOSE` | Closes it. That's refused while the pump draws through it |
| `PUMP ON`, `PUMP OFF` | Starting is refused while every valve is closed |
| `LID name CLOSE [seconds]` | Begins a closure and returns its id. The lid opens by itself after that long, or at its limit |
| `LID name EXTEND seconds` | Puts off a shut lid's opening by that long, and returns the time at which it will now open (see below) |
| `LID name OPEN` | Opens it now |
| `ROUND names seconds [IN s] [EVERY s] [TIMES n]` | Schedules a round and returns its id. For each chamber in `a,b,c`, or `*` for all, it switches the valve, clears the line, shuts the lid for that long and drains the tube. `EVERY` without `TIMES` repeats until it's canceled |
| `ROUNDS`, `CANCEL id` | Lists the unfinished rounds, or drops one |
| `RESULT id` | Shows a closure's result, or `pending` |
| `RESULTS [after]` | Lists up to 100 closures, in order of id |
| `SAMPLES id` | Lists the time and ppm of each reading that entered a closure's fit |
| `TOTAL names [FROM t] [TO t] [GAP s]` | Lists the carbon that each plot in `a,b,c`, or `*` for all, gave off |
| `PLOT name` | Shows the truth about a plot, which the fit never sees |
| `PLOT name FLUX x` | Sets what its soil gives off, from -100 to 100 µmol/m²/s |
| `PLOT name LEAK x` | Sets how much of its air leaks while it's shut, from 0 to 1000% a minute |
| `PLOT name WIND x` | Sets the size of its gusts, from 0 to 100 ppm |
| `ADVANCE seconds` | At speed 0, plays up to a day |

### Rounds that wait
One round runs at a time, so one can keep another waiting. A repeating round that's kept waiting past
its next start, or overruns it, is due again as soon as it ends. It doesn't make up the starts that it
missed, and **it stays off its old timetable**, since its period is then counted from that time.

### Extending a closure
`EXTEND` takes 1 to 3600 seconds, counted from when the lid was going to open, and may be given more
than once. The closure keeps its id. Its result, its samples and the airing afterwards are as if it had
been set for the longer time from the start. It works on a round's lid, and while a round is due. The
round waits, and its other closures keep their own length.

A lid that isn't shut is refused with `open`, even if its result is still pending. An extension that
would make the whole closure longer than the lid's limit is refused with `limit`. So a lid that was
shut with no time given can't be extended.

## Results
A reading enters a fit only once its chamber has fed the analyzer, without a break, for its tube's
delay (a second for every 2 m) and 20 s more. If the readings ranged over more than 200 ppm in that
time, the line takes up to 20 s longer to clear, until what's left of the old air is lost in the
analyzer's noise of 0.2 ppm.

The readings are moved back by the tube's delay, so on a long tube they go on arriving after the lid
opens. Air from a closure's first 15 s is left out, and so is any from its last 8 s that was still in
the tube when the lid opened. The fit is a rise that may level off, and the rate comes from its slope
at the moment that the lid shut.

`flux` is in µmol/m²/s, and `error` is its standard error, or `-` if the samples set no bound on it.
They have three decimal places, or six if the flux is smaller than 0.1. `loss` is how fast the chamber
lost its air, in percent a minute, of which the soil accounts for about 2. `r2` is the share of the
readings' variance that the fit explains.

### Doubt and margin
The flags also go by two measures that a result doesn't show.

The *doubt* catches errors that leave no scatter. Followed back to the lid's shutting, the fitted curve
should begin at outdoor air, and the doubt is how far off the flux may be if it doesn't. That happens
when a closure was only seen near its end, or began with the last one's air still in the chamber.
Readings that stray from the curve for long stretches raise the doubt too, as when a leak starts or
stops while the lid is shut.

The *margin* allows for gusts. A gust lingers in the analyzer for several readings, so it can bend a
curve and leave little scatter. The wind is judged from the scatter beyond the analyzer's own noise,
allowing for how much of it the fit took up, and `error` is the standard error in that wind. But a few
samples can look calm by chance. So a number's margin is three standard errors in the strongest wind
that the samples could well be hiding. The flux has a second one: how far it is from the flux that the
samples would give in a tight chamber, plus that flux's margin. The smaller counts.

### When each flag is given
| Flag | It's given when |
|-|-|
| `leak` | The loss is over 10, and over its own margin. |
| `poor` | The error is 3% of the flux or more, the doubt is 5% or more, or the margin is 9% or more. It's also given when the loss is over 10, but not over its margin. |
| `faint` | The closure would be `poor` alone, but a straight line gives a small, sure rate (see below). |
| `few` | There were under 10 samples. |

A closure with a reading under 10 ppm is `poor`, and never `leak`. Its soil may have taken up all the
CO2, and the fall then levels off just as if the chamber leaked.

A short closure, or one that's seen in part, is usable only if its rise is strong or looks like a
tight chamber's. Closures near the limits pay for this even in still air. One in four of 60 s on p8 is
`poor`, and so is any of 120 s on p1 with a flux of 1 and a leak of 40. A longer closure mends that.

### Faint rates
Cold or dry soil gives too small a rise for a curve. So where a closure would be flagged `poor` alone,
a straight line is fitted to the same samples, by ordinary least squares. The closure is `faint`
instead if all of these hold:
- The line's flux is strictly between -1 and 1, and its `error`, which allows for gusts, is under 0.01.
- The residuals' standard deviation is under 0.3 ppm.
- Followed back to the lid's shutting, the line is less than 0.3 ppm from outdoor air.
- If the chamber is up to a meter tall, the soil's own loss and the line's margin together can't take
  its flux 0.1 off. This matters for long closures, and for ones that were seen only in part. A taller
  chamber's faint rate from such a closure may be far too small.

Its result shows the line's flux, error and r2, with `loss=-`. **Such readings can't show a leak, so a
leaking chamber's faint rate may be far too small.** That includes a closure whose loss was over 10
but not over its margin, since that one would be `poor` alone.

### How often a rate is wrong
The readings are noisy, so some misses remain. These are from steady plots, in setups that were chosen
to be misleading:

| Miss | Over 1,000 or more random gusty setups | In the worst that was found |
|-|-|-|
| Usable and over 10% off, in a tight chamber | 1 closure in 140,000, or 1 in 25,000 usable ones | About 1 closure in 5,000 |
| The same with a slight leak, seen at its two ends | | 1 closure in 2,000, but 1 in 6 of the few usable ones |
| `faint` and over 0.1 off, in a tight chamber | None in 500,000 closures, of which 43,000 were faint | None |
| `leak` in a tight chamber | 1 closure in 4,000 | About 1 in 200 |
| A curve's flux over three of its `error` off, in a tight chamber | 1 closure in 200 | About 1 in 17 |

If a plot's leak changes while its lid is shut, about 1 rate in 170 with no flag, or only `leak`, is
over 10% off. A flux that changes can do the same, and there's no current figure for how often.

## Totals
`TOTAL` gives a line for each plot, in the order named. Its options may come in any order, and are 0,
now and 25200 by default. TO may be in the future, but not before FROM, and GAP is from 1 second to
366 days. It changes nothing, and works during a round.

A rate is usable if it has no flag, only `leak`, or `faint`. It stands, unrounded, at the time when
its lid shut. The flux runs in a straight line between a plot's successive usable rates, if they're at
most GAP seconds apart. Longer gaps aren't covered, nor is time before the first rate or after the
last. FROM and TO cut those lines, so a rate outside the window can contribute.

| Field | Meaning |
|-|-|
| `used`, `skipped` | The plot's usable and other results that shut at or after FROM and before TO. Pending closures play no part |
| `covered` | The window's covered seconds |
| `mean` | The flux averaged over them, or `-` if there are none |
| `carbon` | Their total in grams per m², at 12.011 g/mol, or `-`. It's negative for uptake |

**A total counts the time across `poor` closures as covered,** if the usable rates on either side are
at most GAP apart. Whatever the soil did meanwhile is missed, and only `skipped` hints at it. Nor does
a total show how many of its rates were `faint`.

The latest 100,000 results are kept. Once `RESULTS` no longer starts at 1, a total is refused with
`forgotten` unless FROM is at least GAP after the shutting of the first closure that it lists.

## Your own site
There are eight built-in chambers, p1 to p8. `--site FILE` replaces them with up to 64:

    {
      "temperature_c": 8.5,
      "pressure_kpa": 92,
      "chambers": [
        {"name": "bog", "tube_m": 75, "volume_ml": 20000, "area_cm2": 1000, "lid_limit_s": 600},
        {"name": "ridge", "tube_m": 12}
      ]
    }

A chamber needs only a name and a tube, of up to 200 m. The defaults are 20 °C, 101.325 kPa, 4000 mL,
318 cm² and a limit of 300 s, which may be raised to 3600.

## What's proved
These hold for any sequence of commands and rounds. They're about the code that carries a request out,
and about the requests and seconds that don't end in a panic, which is an internal error.
- At most one valve is open, and exactly one whenever the pump runs. So the pump never pulls against
  closed valves. In each second of pumping, air is drawn from that valve's chamber and no other.
- A reading enters a fit only after its own chamber, and no other, has fed the analyzer for its tube's
  delay and 20 s more.
- No lid stays shut past its limit, counted in the instrument's seconds.
- A lid accepts an extension just when it's shut and the whole closure would be within the limit. That
  moves the time set for its opening by the seconds asked for, and changes nothing else in the closure.
  It never shuts a lid that has opened, or changes when another shut lid opens.
- Every closure is pending for no longer than its lid's limit plus its tube's delay, and then gets
  exactly one result. It can be looked up until as many later closures have begun as the server keeps
  results for.
- A result has a rate just when it has 10 samples or more, and its flags follow from its fitted numbers
  by the limits under "Results". One whose fitted loss is over 10 always has a flag. Every closure that
  would be `poor` alone also gets a straight line, through the same samples.
- A plot's carbon and covered seconds come from its own usable rates alone, and never from a `poor`,
  `few` or pending closure. Splitting a window at any second gives two whose covered seconds sum to
  the whole's.

## What's only tested
- Requests are read, handed to the proved code and answered as this page says, and no request or second
  ends in a panic.
- The air follows its physics, rounds run when they should, and the instrument's seconds keep in step
  with real time.
- The line takes longer to clear after very different air. For every length of tube, a sample holds
  under a thousandth of the old air, and under 0.2 ppm of it.
- A closure gets all the readings that it should, and they're moved back by the right time.
- An extended lid stays shut until its new time, and a round allows the extension and waits for it. The
  closure has the same result, samples and airing as one that was set for that long from the start.
- The fitted numbers and their errors are right.
- A steady plot's rate with no flag, or only `leak`, is very likely within 10% of the true flux. That's
  checked on thousands of random closures. They vary the chambers, weather, fluxes, leaks, gusts and
  times, what came before, and how much of the closure the analyzer missed.
- A steady plot's faint rate, in a tight chamber up to a meter tall, is very likely within 0.1 of the
  true flux, over random closures of the same kinds.
- In tight chambers, both of those are also checked on repeats of gusty closures that are short, follow
  a long one or are seen only at their two ends. So is how seldom such a chamber is called leaky, or a
  flux is three errors off. "How often a rate is wrong" has the numbers.
- On the built-in site, at least 98% of 120 s closures are usable in still air, as are those of p1 back
  to back or at a flux of 0.3, p2 with a leak of 40, and 300 s on p1 in a wind of 1.
- A total's carbon agrees with one that's added up a second at a time, and the carbon of a split
  window's two parts sums to the whole's.
- By default, a total covers all the time between usable rates that are up to seven hours apart.
- The server keeps 100,000 results. If some have been forgotten, a total is either refused or the same
  as if they hadn't been.
- `TOTAL *` takes under a second on 64 chambers and 100,000 results.

`stet prove` checks the proofs, and `stet test --scripts` runs the tests. For a longer search for a
wrong rate, run test/trust.py with `PROGRAM` set to the built server, a free `PORT` and `SITES=1000`.
test/faint.py searches the faint rates in the same way, and test/gusts.py, with `SETUPS=2000`, the
setups where gusts mislead most. Expect a long search to find a few.
