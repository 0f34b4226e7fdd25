// One run through a tunnel, a tick at a time.
import ./course { Course }
import ./film { Film }
import ./gate { Gate, Verdict }
import ./outline { Outline }
import ./procession { Procession, Threading }
import ./steering { Steering }

// The steam that the player's ring scoops up in a threading.
const threading_steam = 0.15

// The share of its steam that a ring keeps when it misses a gate.
const kept_after_miss = 0.75

const run_out_ticks = 130

// A gate that has been reached, and the player's ring as it was just then.
pub data Arrival { tick: Int, gate: Gate, ring: Outline }

pub fn Arrival.verdict(self) -> Verdict { @gate.judge(@ring) }

pub type Outcome = beat_engine | followed_engine | faded
pub data Ending { tick: Int, outcome: Outcome }

pub type Race {
  pub readonly course: Course,
  pub readonly now: Procession,
  pub readonly film: Film,
  pub readonly ending: Ending? = none,
  pub readonly threadings: List<Threading> = [],
  pub readonly arrivals: List<Arrival> = [],
}
  // Each gate is judged once, in order, and only when the ring has reached it.
  claim @arrivals.size <= @course.gates().size
  claim every i, arrival in @arrivals {
    arrival.gate == @course.gates()[i] and arrival.ring.x >= arrival.gate.x
  }

pub fn Race.new(course: Course) -> Race {
  now = Procession.at_start(course)
  Race { course, now, film: Film(now) }
}

// Whether the race has ended, and the rings have had time to sail out into the open.
pub fn Race.is_played_out(self) -> Bool {
  @ending is some(ending) and @now.tick >= ending.tick + run_out_ticks
}

pub fn Race.next_gate(self) -> Gate? { @course.gates().get(@arrivals.size) }

pub fn Race.arrivals_by(self, tick: Int) -> List<Arrival> {
  @arrivals.filter(arrival => arrival.tick <= tick)
}

pub fn Race.gates_cleared(self) -> Size {
  @arrivals.count(arrival => arrival.verdict() == :cleared)
}

pub fn Race.advance(edit self, steering: Steering) {
  claim identical(@film.frames, old @film.frames + [@now])

  // The rings drift on after the end, but nothing more counts.
  claim if old @ending is not none {
    identical((@ending, @threadings, @arrivals), old (@ending, @threadings, @arrivals))
  }

  is_racing = @ending is none
  if is_racing { @now.player = steering.applied_to(@now.player) }
  @now.drift()
  @now.renew_puffs(@course)
  if is_racing {
    @count_threadings()
    @judge_gate()
    @ending = @ending_now()
  }

  @film.add(@now)
}

fn Race.ending_now(self) -> Ending? {
  outcome: Outcome = if @now.player.x >= @course.length {
    if @course.chimney_x(F64(@now.tick)) < @course.length { :beat_engine } else { :followed_engine }
  } else if @now.player.has_faded() {
    :faded
  } else {
    return none
  }

  Ending { tick: @now.tick, outcome }
}

fn Race.count_threadings(edit self) {
  threadings = @now.follow_passages()
  @now.player.steam = min(@now.player.steam + threading_steam * F64(threadings.size), 1.0)
  @threadings.append(threadings)
}

fn Race.judge_gate(edit self) {
  claim if old @next_gate() is some(due) and Outline.of(old @now.player).x >= due.x {
    @arrivals.last()?.ring == Outline.of(old @now.player)
      and @arrivals.size == old @arrivals.size + 1
  }

  gate = @next_gate() else return
  ring = Outline.of(@now.player)
  if ring.x < gate.x { return }

  arrival = Arrival { tick: @now.tick, gate, ring }
  if arrival.verdict() != :cleared { @now.player.steam *= kept_after_miss }
  @arrivals.push(arrival)
}
