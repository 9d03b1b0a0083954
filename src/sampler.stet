// The lids, and the closures that they make. Times are seconds since the instrument started.
import ./rejection { Rejection }
import ./site { Chamber, ChamberIndex, Site }

// A lid stays open this long between closures, so that the plot gets fresh air. Without it, a
// caller could get around the limit by opening a lid and shutting it at once.
const airing_seconds = 30

pub type ClosureId = Int  // They count from 1, in the order that the lids shut.

// The time at which a lid will open is set as it shuts, so nobody has to remember to open it.
pub data Closure { id: ClosureId, chamber: ChamberIndex, shut_at: Int, opens_at: Int }

// A chamber, with what its lid is doing.
pub data Station {
  chamber: Chamber,
  closure: Closure? = none,  // The one in progress.
  seconds_shut: Int = 0,  // How many of the latest seconds the lid has spent shut, without a break.
  aired_at: Int = 0,  // When the lid may shut again.
}

pub fn Station.is_shut(self, now: Int) -> Bool {
  @closure is some(closure) and now < closure.opens_at
}

pub fn Station.is_ready(self, now: Int) -> Bool { @closure is none and now >= @aired_at }

spec fn opens_in_time(station: Station, now: Int) -> Bool {
  match station.closure {
    some(closure) =>
      station.seconds_shut + max(closure.opens_at - now, 0) <= station.chamber.lid_limit_s
    none => station.seconds_shut == 0
  }
}

pub type Sampler {
  pub readonly now: Int = 0,
  pub readonly stations: List<Station>,
  pub readonly closure_count: Int = 0,
}
  // No lid stays shut past its limit.
  claim every station in @stations { station.seconds_shut <= station.chamber.lid_limit_s }
  claim every station in @stations { opens_in_time(station, @now) }

  // The limits never change, and the count of seconds that are spent shut changes only with time.
  claim every method {
    @stations.size == old @stations.size and every index, station in @stations {
      station.chamber == (old @stations)[index].chamber
        and (@now > old @now or station.seconds_shut == (old @stations)[index].seconds_shut)
    }
  }

pub fn Sampler.new(site: Site) -> Sampler {
  Sampler { stations: site.chambers.map(chamber => Station { chamber }) }
}

pub fn Sampler.shut_lid(edit self, index: ChamberIndex, seconds: site.LidSeconds) -> ClosureId {
  // A lid that has been aired can always be shut, for any time up to its limit.
  spec before = old @stations[index]
  claim succeeds == (before.is_ready(@now) and seconds <= before.chamber.lid_limit_s)
  claim if succeeds {
    @stations[index].closure is some(closure)
      and closure.id == result
      and closure.shut_at == @now
      and closure.opens_at == @now + seconds
  }

  edit station = @stations[index]
  if seconds > station.chamber.lid_limit_s { fail Rejection.limit }
  if station.is_shut(@now) { fail Rejection.shut }
  if not station.is_ready(@now) { fail Rejection.airing }
  @closure_count += 1
  station.closure = Closure {
    id: @closure_count,
    chamber: index,
    shut_at: @now,
    opens_at: @now + seconds,
  }

  @closure_count
}

pub fn Sampler.open_lid(edit self, index: ChamberIndex) {
  claim not @stations[index].is_shut(@now)

  if edit @stations[index].closure is some(closure) {
    closure.opens_at = min(closure.opens_at, @now)
  }
}

// Plays one second.
pub fn Sampler.tick(edit self) {
  claim @now == old @now + 1
  claim every index, before in old @stations {
    @stations[index].seconds_shut
      == if before.is_shut(old @now) { before.seconds_shut + 1 } else { 0 }
  }

  for edit station in @stations { station.tick(@now) }
  @now += 1
}

// Plays the second that begins at `start`.
fn Station.tick(edit self, start: Int) {
  @seconds_shut = if @is_shut(start) { @seconds_shut + 1 } else { 0 }
  closure = @closure else return
  if start < closure.opens_at { return }
  @aired_at = closure.opens_at + airing_seconds
  @closure = none
}
