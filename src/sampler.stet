// The lids, the closures that they make, and which readings belong to each closure. Times are
// seconds since the instrument started.
import ./feed { clearing_seconds, Feed, Second }
import ./rejection { Rejection }
import ./site { Chamber, ChamberIndex, Site }

// A lid stays open this long between closures, so that the plot gets fresh air. Without it, a
// caller could get around the limit by opening a lid and shutting it at once.
const airing_seconds = 30

// The air under a lid takes this long to settle after it shuts.
const dead_band_seconds = 15

// Air that left the chamber this close to the lid's opening may mix in the tube with what followed.
const smear_seconds = 8

// How long a closure's samples go on arriving after its lid has opened.
fn tail_seconds(chamber: Chamber) -> Int { max(chamber.delay() - smear_seconds, 0) }

// A reading, with the time at which the analyzer took it.
pub data Sample { at: Int, ppb: Int }

pub type ClosureId = Int  // They count from 1, in the order that the lids shut.

// A lid has a time to open from the moment that it shuts, so nobody has to remember to open it.
pub data Closure {
  id: ClosureId,
  chamber: ChamberIndex,
  shut_at: Int,
  opens_at: Int,
  samples: List<Sample> = [],
}

// A chamber, with what its lid is doing.
pub data Station {
  chamber: Chamber,
  closure: Closure? = none,  // The one in progress.
  seconds_shut: Int = 0,  // How many of the latest seconds the lid has spent shut, without a break.
  aired_at: Int = 0,  // When the lid may shut again.
}

pub fn Station.is_shut(self, now: Int) -> Bool {
  @closure is some(closure) and now < closure.opens_at
}

pub fn Station.is_ready(self, now: Int) -> Bool { @closure is none and now >= @aired_at }

spec fn opens_in_time(station: Station, now: Int) -> Bool {
  match station.closure {
    some(closure) =>
      station.seconds_shut + max(closure.opens_at - now, 0) <= station.chamber.lid_limit_s
    none => station.seconds_shut == 0
  }
}

// An extension is checked against the time since `shut_at`, which covers every second spent shut.
spec fn is_timed_from_shutting(station: Station, now: Int) -> Bool {
  if station.closure is some(closure) { 0 <= station.seconds_shut <= now - closure.shut_at }
}

spec fn ends_in_time(station: Station, now: Int) -> Bool {
  if station.closure is some(closure) {
    closure.opens_at <= closure.shut_at + station.chamber.lid_limit_s
      and now < closure.shut_at + station.chamber.lid_limit_s + station.chamber.delay()
  }
}

pub spec fn stations_working_on(stations: [Station], id: ClosureId) -> Int {
  stations.count(station => station.closure?.id == id)
}

// Each of the closure's samples is what the analyzer read at that time, when its own chamber and no
// other had been feeding it for the whole clearing time.
pub spec fn is_clean(closure: Closure, chamber: Chamber, history: [Second]) -> Bool {
  every sample in closure.samples {
    clearing_seconds(chamber) <= sample.at <= history.size
      and history[sample.at - 1].ppb == sample.ppb
      and every second in sample.at - clearing_seconds(chamber)..sample.at {
        history[second].feeder == closure.chamber
      }
  }
}

pub type Sampler {
  pub readonly now: Int = 0,
  pub readonly stations: List<Station>,
  pub readonly closure_count: Int = 0,
  pub readonly feed: Feed = Feed(),

  // The closures that `tick` has handed over to be fitted.
  pub readonly completed: ProofOnly<List<ClosureId>> = proof_only([]),
}
  // No lid stays shut past its limit.
  claim every station in @stations { station.seconds_shut <= station.chamber.lid_limit_s }
  claim every station in @stations { opens_in_time(station, @now) }
  claim every station in @stations { is_timed_from_shutting(station, @now) }

  // No closure holds a sample from before the previous chamber's air had cleared.
  claim @feed.history.size == @now
  claim every index, station in @stations {
    if station.closure is some(closure) {
      closure.chamber == index and is_clean(closure, station.chamber, @feed.history)
    }
  }

  // Each closure that has begun is either in progress at one station, or was handed over once.
  claim @closure_count >= 0
  claim every id: ClosureId {
    stations_working_on(@stations, id) + @completed.count(each => each == id)
      == Int(1 <= id <= @closure_count)
  }

  // None stays in progress for longer than its lid's limit and its tube's delay.
  claim every station in @stations { ends_in_time(station, @now) }

  // The limits never change, and the count of seconds that are spent shut changes only with time.
  claim every method {
    @stations.size == old @stations.size and every index, station in @stations {
      station.chamber == (old @stations)[index].chamber
        and (@now > old @now or station.seconds_shut == (old @stations)[index].seconds_shut)
    }
  }

pub fn Sampler.new(site: Site) -> Sampler {
  Sampler { stations: site.chambers.map(chamber => Station { chamber }) }
}

pub fn Sampler.shut_lid(edit self, index: ChamberIndex, seconds: site.LidSeconds) -> ClosureId {
  // A lid that has been aired can always be shut, for any time up to its limit.
  spec before = old @stations[index]
  claim succeeds == (before.is_ready(@now) and seconds <= before.chamber.lid_limit_s)
  claim if succeeds {
    @stations[index].closure is some(closure)
      and closure.id == result
      and closure.shut_at == @now
      and closure.opens_at == @now + seconds
  }

  edit station = @stations[index]
  if seconds > station.chamber.lid_limit_s { fail Rejection.limit }
  if station.is_shut(@now) { fail Rejection.shut }
  if not station.is_ready(@now) { fail Rejection.airing }
  @closure_count += 1
  station.closure = Closure {
    id: @closure_count,
    chamber: index,
    shut_at: @now,
    opens_at: @now + seconds,
  }

  @closure_count
}

// Puts off a shut lid's opening, and returns the time at which it will now open.
pub fn Sampler.extend_closure(edit self, index: ChamberIndex, seconds: site.LidSeconds) -> Int {
  // A shut lid can always be given more time, as long as the whole closure is within its limit.
  spec before = old @stations[index]
  claim succeeds
    == (before.closure is some(was)
      and @now < was.opens_at
      and was.opens_at + seconds <= was.shut_at + before.chamber.lid_limit_s)

  // It's the same closure, with only its time of opening changed.
  claim if succeeds {
    before.closure is some(was)
      and result == was.opens_at + seconds
      and @stations[index] == Station { ..before, closure: Closure { ..was, opens_at: result } }
  }

  // No lid that has opened is shut again, and every other lid opens when it was going to.
  claim @now == old @now
  claim every at, station in old @stations {
    @stations[at].is_shut(@now) == station.is_shut(@now)
      and if at != index or fails { @stations[at] == station }
  }

  edit station = @stations[index]
  if not station.is_shut(@now) { fail Rejection.open }
  edit closure = station.closure else panic("a shut lid has a closure")
  opens_at = closure.opens_at + seconds
  if opens_at - closure.shut_at > station.chamber.lid_limit_s { fail Rejection.limit }
  closure.opens_at = opens_at
  opens_at
}

pub fn Sampler.open_lid(edit self, index: ChamberIndex) {
  claim not @stations[index].is_shut(@now)

  if edit @stations[index].closure is some(closure) {
    closure.opens_at = min(closure.opens_at, @now)
  }
}

pub fn Sampler.has_closure(self) -> Bool { @stations.any(station => station.closure is not none) }

pub fn Sampler.station_working_on(self, id: ClosureId) -> read Station? {
  @stations.first_where(station => station.closure?.id == id)
}

// The chamber whose own, fresh air the analyzer is reading, if there is one.
pub fn Sampler.cleared_chamber(self) -> ChamberIndex? {
  index = try @feed.source
  if @feed.has_cleared(@stations[index].chamber) { index } else { none }
}

// Plays one second, in which `feeder` fed the analyzer and at the end of which it read `ppb`.
// Returns the closures that are now complete, to be fitted.
pub fn Sampler.tick(edit self, feeder: ChamberIndex?, ppb: Int) -> List<Closure> {
  claim @now == old @now + 1 and @feed.history == old @feed.history + [Second { feeder, ppb }]
  claim every index, before in old @stations {
    @stations[index].seconds_shut
      == if before.is_shut(old @now) { before.seconds_shut + 1 } else { 0 }
  }

  claim every closure in result {
    closure.chamber < @stations.size
      and is_clean(closure, @stations[closure.chamber].chamber, @feed.history)
  }

  claim @completed == old @completed + result.map(closure => closure.id)
  claim @closure_count == old @closure_count

  var complete = List<Closure>()
  for edit station in @stations {
    if station.tick(@now) is some(closure) { complete.push(closure) }
  }

  @completed = proof_only(@completed + complete.map(closure => closure.id))
  @now += 1
  @feed.tick(feeder, ppb)
  if @cleared_chamber() is some(index) { @stations[index].offer(Sample { at: @now, ppb }) }
  complete
}

// Plays the second that begins at `start`, and gives up the closure if it's complete.
fn Station.tick(edit self, start: Int) -> Closure? {
  @seconds_shut = if @is_shut(start) { @seconds_shut + 1 } else { 0 }
  opens_at = (try @closure).opens_at
  if start < opens_at + tail_seconds(@chamber) { return none }
  @aired_at = opens_at + airing_seconds
  @closure.take()
}

// Keeps a sample of this chamber's air if that air left the chamber after the dead band.
fn Station.offer(edit self, sample: Sample) {
  left_at = sample.at - @chamber.delay()
  if edit @closure is some(closure) and left_at >= closure.shut_at + dead_band_seconds {
    closure.samples.push(sample)
  }
}
