// Runs scheduled rounds, one at a time. It works the valves and lids through the same methods as a
// caller does, so it can't get around their rules.
import ./manifold { Manifold }
import ./rejection { Rejection }
import ./sampler { ClosureId, Sampler }
import ./site { ChamberIndex, LidSeconds, Site }

const max_rounds = 100

pub type RoundId = Int                             // They count from 1.
pub type Wait = Int where 0 <= it <= 366 * 86_400  // In seconds.
pub type Times = Int where it >= 1

pub data Timing {
  first_in: Wait,
  period: Wait,   // From when one pass is due to when the next is.
  times: Times?,  // With none, it repeats until it's canceled.
}

pub data Round {
  id: RoundId,
  chambers: List<ChamberIndex>,
  seconds: LidSeconds,
  due_at: Int,
  period: Wait,
  passes_left: Times?,  // This includes one that's running.
}

// One trip through a round's chambers. While `closure` is none, it's clearing the line.
data Pass { round: RoundId, position: Size = 0, closure: ClosureId? = none }

pub type Scheduler {
  pub readonly rounds: List<Round> = [],
  pass: Pass? = none,
  round_count: Int = 0,
}

pub fn Scheduler.new() -> Scheduler { Scheduler {} }

pub fn Scheduler.running(self) -> RoundId? { @pass?.round }

// A running round counts as due.
pub fn Scheduler.has_round_due(self, now: Int) -> Bool { @rounds.any(round => round.due_at <= now) }

pub fn Scheduler.add(
  edit self,
  site: Site,
  now: Int,
  chambers: [ChamberIndex],
  seconds: LidSeconds,
  timing: Timing,
) -> RoundId {
  require not chambers.is_empty()

  // A round that got past this would panic when it came to the lid, and time would stop.
  claim if succeeds {
    every index in chambers { seconds <= site.chambers[index].lid_limit_s }
  }

  if chambers.any(index => seconds > site.chambers[index].lid_limit_s) { fail Rejection.limit }
  if @rounds.size >= max_rounds { fail Rejection.full }
  @round_count += 1
  @rounds.push(Round {
    id: @round_count,
    chambers,
    seconds,
    due_at: now + timing.first_in,
    period: timing.period,
    passes_left: timing.times,
  })

  @round_count
}

// A lid that the round has shut opens at once, and that closure still gets its result.
pub fn Scheduler.cancel(edit self, edit sampler: Sampler, id: RoundId) {
  round = @rounds.remove(@position_of(id) else fail Rejection.missing)
  if @pass is some(pass) and pass.round == id {
    sampler.open_lid(round.chambers[pass.position])
    @pass = none
  }
}

fn Scheduler.position_of(self, id: RoundId) -> Size? { @rounds.find_where(round => round.id == id) }

// Does whatever is due before the next second is played.
pub fn Scheduler.step(edit self, edit manifold: Manifold, edit sampler: Sampler) {
  var pass = @pass else @next_pass(sampler) else return
  at = @position_of(pass.round) else panic("canceling a round ends its pass")
  if pass.closure is some(id) {
    if sampler.station_working_on(id) is not none { return }
    pass = Pass { round: pass.round, position: pass.position + 1 }
  }

  chamber = @rounds[at].chambers.get(pass.position) else return @end_pass(at, sampler.now)
  pass.closure = visit(edit manifold, edit sampler, chamber, @rounds[at].seconds)
  @pass = pass
}

// The round that has been due longest goes first, but doesn't take the analyzer from a closure.
fn Scheduler.next_pass(self, sampler: Sampler) -> Pass? {
  round = try @rounds.min_by(round => round.due_at)
  if round.due_at > sampler.now or sampler.has_closure() { return none }
  Pass { round: round.id }
}

// Draws from the chamber, and shuts its lid once the line has cleared and the plot has been aired.
fn visit(
  edit manifold: Manifold,
  edit sampler: Sampler,
  chamber: ChamberIndex,
  seconds: LidSeconds,
) -> ClosureId? {
  manifold.open(chamber)
  manifold.start_pump() catch _ { panic("a valve has just been opened") }
  if sampler.cleared_chamber() != chamber { return none }
  if not sampler.stations[chamber].is_ready(sampler.now) { return none }
  sampler.shut_lid(chamber, seconds) catch _ {
    panic("a round's time was checked against each limit")
  }
}

fn Scheduler.end_pass(edit self, at: Size, now: Int) {
  @pass = none
  edit round = @rounds[at]

  // A round that overruns builds up no backlog, which would keep the others waiting.
  round.due_at = max(round.due_at + round.period, now)
  match round.passes_left {
    some(1) => _ = @rounds.remove(at)
    some(passes) => round.passes_left = passes - 1
    none => {}
  }
}
