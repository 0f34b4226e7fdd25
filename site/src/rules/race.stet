// One run through a tunnel, a tick at a time.
import ./course { Course }
import ./gate { Gate, Verdict }
import ./outline { Outline }
import ./procession { Procession, Threading }
import ./steering { Steering }

// The steam that the player's ring scoops up in a threading.
const threading_steam = 0.15

// The share of its steam that a ring keeps when it misses a gate.
const kept_after_miss = 0.75

// A gate that has been reached, and the player's ring as it was just then.
pub data Arrival { tick: Int, gate: Gate, ring: Outline }

pub fn Arrival.verdict(self) -> Verdict { @gate.judge(@ring) }

pub type Outcome = escaped | faded

pub type Race {
  pub readonly course: Course,
  pub readonly now: Procession,
  pub readonly threadings: List<Threading> = [],
  pub readonly arrivals: List<Arrival> = [],
}
  // Each gate is judged once, in order, and only when the ring has reached it.
  claim @arrivals.size <= @course.gates().size
  claim every i, arrival in @arrivals {
    arrival.gate == @course.gates()[i] and arrival.ring.x >= arrival.gate.x
  }

pub fn Race.new(course: Course) -> Race { Race { course, now: Procession.at_start(course) } }

pub fn Race.outcome(self) -> Outcome? {
  if @now.player.x >= @course.length { return :escaped }
  if @now.player.has_faded() { return :faded }
  none
}

pub fn Race.next_gate(self) -> Gate? { @course.gates().get(@arrivals.size) }

pub fn Race.gates_cleared(self) -> Size {
  @arrivals.count(arrival => arrival.verdict() == :cleared)
}

// How many meters the player's ring is ahead of the engine's chimney.
pub fn Race.lead(self) -> F64 { @now.player.x - @course.chimney_x(@now.tick) }

pub fn Race.advance(edit self, steering: Steering) {
  claim if old @outcome() is not none { identical(self, old self) }

  if @outcome() is not none { return }
  @now.player = steering.applied_to(@now.player)
  @now.drift()
  @count_threadings()
  @now.renew_puffs(@course)
  @judge_gate()
}

fn Race.count_threadings(edit self) {
  threadings = @now.follow_passages()
  @now.player.steam = min(@now.player.steam + threading_steam * F64(threadings.size), 1.0)
  @threadings.append(threadings)
}

fn Race.judge_gate(edit self) {
  claim if old @next_gate() is some(due) and Outline.of(old @now.player).x >= due.x {
    @arrivals.last()?.ring == Outline.of(old @now.player)
      and @arrivals.size == old @arrivals.size + 1
  }

  gate = @next_gate() else return
  ring = Outline.of(@now.player)
  if ring.x < gate.x { return }

  arrival = Arrival { tick: @now.tick, gate, ring }
  if arrival.verdict() != :cleared { @now.player.steam *= kept_after_miss }
  @arrivals.push(arrival)
}
