// One run through a tunnel, in either event, a tick at a time.
import ./course { Course, gates_are_inside }
import ./event { Event }
import ./film { Film }
import ./gate { Gate, Verdict }
import ./leap { Leap, goes_on_from, is_leap, leaps_among, leaps_stand, leaps_with_links, listed }
import ./outline { Outline, rounded }
import ./procession { Procession, Threading }
import ./ring { Ring, unfaded }
import ./steering { Steering }
import ./tally { is_tally_of, is_up_to_date, tally_goes_on }

// The steam that the player's ring scoops up in a race's threading, or in a trial's leap.
const threading_steam = 0.15

// The share of its steam that a ring keeps when it misses a gate.
const kept_after_miss = 0.75

const run_out_ticks = 130

// A gate that has been reached, and the player's ring as it was just then.
pub data Arrival { tick: Int, gate: Gate, ring: Outline }

pub fn Arrival.verdict(self) -> Verdict { @gate.judge(@ring) }

// Whether this is the first tick on which the ring was at the gate, and the ring as it was then.
spec fn Arrival.is_shown_in(self, frames: [Procession]) -> Bool {
  0 <= @tick < frames.size
    and @ring == rounded(frames[@tick].player)
    and @ring.x >= @gate.x
    and every earlier in 0..@tick { not @gate.is_reached_by(frames[earlier].player) }
}

spec fn are_cleared_from(arrivals: [Arrival], first: Int) -> Bool {
  every i, arrival in arrivals { i < first or arrival.gate.judge(arrival.ring) == :cleared }
}

spec fn missed_ticks(arrivals: [Arrival]) -> [Int] {
  arrivals
    .filter(arrival => arrival.gate.judge(arrival.ring) != :cleared)
    .map(arrival => arrival.tick)
}

pub type Outcome = beat_engine | followed_engine | faded
pub data Ending { tick: Int, outcome: Outcome }

pub type Run {
  pub readonly course: Course,
  pub readonly event: Event,
  pub readonly now: Procession,
  pub readonly film: Film,
  pub readonly ending: Ending? = none,
  pub readonly threadings: List<Threading> = [],
  pub readonly arrivals: List<Arrival> = [],
  // Once the spare puff has been called, this is the tick on which it appears.
  pub readonly spare_tick: Int? = none,
}
  // The film has a frame for each tick, up to this one.
  claim @now.tick == @film.last_tick() and identical(@film.frames[@now.tick], @now)
  // Each gate is judged once, in order, as the ring was when it first got there.
  claim @arrivals.size <= @course.gates().size
  claim every i, arrival in @arrivals {
    arrival.gate == @course.gates()[i] and arrival.is_shown_in(@film.frames)
  }
  // No gate that the ring got to before the end is left without a verdict.
  claim 0 <= @last_flown_tick() <= @now.tick
  claim every i in @arrivals.size..@course.gates().size {
    every tick in 0..=@last_flown_tick() {
      not @course.gates()[i].is_reached_by(@film.frames[tick].player)
    }
  }
  // A ring that reaches daylight has had a verdict at every gate.
  claim if @ending is some(ending) and ending.outcome != :faded {
    @arrivals.size == @course.gates().size
  }
  // The threadings are just the whole passages that the film shows up to the end, once each.
  claim is_tally_of(@threadings, @film.frames[..@last_flown_tick() + 1])
  claim @threadings.is_sorted_by(one => one.tick)
    and every one in @threadings { one.tick <= @now.tick }
  claim if @ending is none {
    @now.tells_puffs_apart() and is_up_to_date(@now, @film.frames)
  }
  // There's at most one spare puff in the whole film, and only in a trial where it was called.
  claim every frame in @film.frames { frame.has_no_spare_in_air_but(@spare_tick) }
  claim if @spare_tick is some(due) {
    @event == :trial and due <= (@ending?.tick else @now.tick + 1)
  }
  // A run ends on the first tick when the ring is out or has faded.
  claim every tick in 0..=@last_flown_tick() {
    (@ending?.tick == tick) == (@is_ring_out(tick) or @film.frames[tick].player.has_faded())
  }
  // Getting out counts whatever steam is left, and beats the engine if the chimney is still inside.
  claim if @ending is some(ending) {
    (ending.outcome != :faded) == @is_ring_out(ending.tick)
      and (ending.outcome == :beat_engine)
        == (@is_ring_out(ending.tick) and @is_chimney_inside(ending.tick))
  }

pub spec fn Run.is_ring_out(self, tick: Int) -> Bool {
  @film.frames.get(tick) is some(frame) and frame.player.x >= @course.length
}

pub spec fn Run.is_chimney_inside(self, tick: Int) -> Bool {
  @course.chimney_x(F64(tick)) < @course.length
}

pub spec fn Run.last_flown_tick(self) -> Int { @ending?.tick else @now.tick }

spec fn Run.leaps_with_links(self) -> [(Threading, Int)] {
  leaps_with_links(@threadings, missed_ticks(@arrivals), @threadings.size)
}

pub fn Run.new(course: Course, event: Event = :race) -> Run {
  claim result.event == event and result.spare_tick is none and result.now.tick == 0

  var now = Procession.at_start(course)
  spec unfollowed = now
  threadings = now.follow_passages()
  proof tally_goes_on([], [], unfollowed, unfollowed, now, threadings)
  Run { course, event, now, film: Film(now), threadings }
}

// Whether the run has ended, and the rings have had time to sail out into the open.
pub fn Run.is_played_out(self) -> Bool {
  @ending is some(ending) and @now.tick >= ending.tick + run_out_ticks
}

pub fn Run.next_gate(self) -> Gate? { @course.gates().get(@arrivals.size) }

pub fn Run.arrivals_by(self, tick: Int) -> List<Arrival> {
  @arrivals.filter(arrival => arrival.tick <= tick)
}

pub fn Run.gates_cleared(self) -> Size { @arrivals.count(arrival => arrival.verdict() == :cleared) }

// Only a trial has leaps.
pub fn Run.leaps(self) -> List<Leap> {
  claim if @event == :trial { listed(result) == @leaps_with_links() } else { result.is_empty() }

  if @event == :race { return [] }
  missed = @arrivals.filter(arrival => arrival.verdict() != :cleared)
  leaps_among(@threadings, missed.map(arrival => arrival.tick))
}

pub fn Run.leaps_by(self, tick: Int) -> List<Leap> {
  @leaps().filter(leap => leap.threading.tick <= tick)
}

pub fn Run.can_call_spare(self) -> Bool {
  @event == :trial and @ending is none and @spare_tick is none
}

pub fn Run.call_spare(edit self) {
  // Only the first call in a trial that's still on does anything, and it costs nothing.
  spec is_heard = old (@event == :trial and @ending is none and @spare_tick is none)
  claim @spare_tick == if is_heard { some(@now.tick + 1) } else { old @spare_tick }
  claim identical(
    (@course, @event, @now, @film, @ending, @threadings, @arrivals),
    old (@course, @event, @now, @film, @ending, @threadings, @arrivals),
  )

  if @can_call_spare() { @spare_tick = @now.tick + 1 }
}

// One tick. The rings drift on after the end, but nobody steers and nothing more counts.
pub fn Run.advance(edit self, steering: Steering) {
  claim identical(@film.frames, old @film.frames + [@now])
  claim @event == old @event and @spare_tick == old @spare_tick
  claim @has_moved_by_one_law(old self, steering)
  claim @has_only_earned_steam(old self, steering)
  claim @ignores_faded_ring(old self)
  claim @keeps_what_was_counted(old self)

  is_on = @ending is none
  if is_on { @now.player = steering.applied_to(@now.player) }
  @now.drift()
  @now.renew_puffs(@course, spare_tick: @spare_tick)
  spec moved = @now  // This is kept only for the proof below.
  if is_on {
    found = thread_puffs(@event, @threadings, edit @now)
    @threadings.append(found)
    judge_gates(@course, edit @now, edit @arrivals)
    @ending = ending_at(@course, @now)
  }

  @film.add(@now)

  // The rest is proof, and doesn't run. It carries each of Run's claims on to the new frame: the
  // spare puff's, the gates', the threadings' and then the leaps'. Each step keeps a search short.
  prove moved.has_no_spare_in_air_but(@spare_tick)
  prove every arrival in @arrivals { arrival.is_shown_in(@film.frames) }
  if is_on {
    proof gates_are_inside(@course, @now.player)
    spec added = @threadings[old @threadings.size..]
    proof tally_goes_on(old @film.frames, old @threadings, old @now, moved, @now, added)
    prove is_up_to_date(@now, @film.frames)
    proof leaps_stand(
      old @threadings,
      missed_ticks(old @arrivals),
      @threadings,
      missed_ticks(@arrivals),
      @threadings.size,
    )
  }
}

// The player's ring once it has been steered, which it is only until the run ends.
spec fn Run.steered(self, steering: Steering) -> Ring {
  if @ending is none { steering.applied_to(@now.player) } else { @now.player }
}

// Once the player has steered, one air with every ring in it carries them all, and nothing else
// moves any.
spec fn Run.has_moved_by_one_law(self, before: Run, steering: Steering) -> Bool {
  steered = before.steered(steering)
  air = [steered] + before.now.puff_rings()
  identical(@now.player, Ring { ..steered.carried_by(air), steam: @now.player.steam })
    and identical(
      @now.puff_rings(),
      unfaded(before.now.puff_rings().map(ring => ring.carried_by(air)))
        + @now.newborn(@course)
        + @now.newborn_spare(@spare_tick),
    )
}

// The player's steam fades as a puff's does, unless a gate was missed or a threading brought more.
// In a trial, a threading that's no leap brings none.
spec fn Run.has_only_earned_steam(self, before: Run, steering: Steering) -> Bool {
  steered = before.steered(steering)
  air = [steered] + before.now.puff_rings()
  has_no_leap = every i in before.threadings.size..@threadings.size {
    not is_leap(@threadings[i], before.threadings)
  }

  if are_cleared_from(@arrivals, before.arrivals.size)
      and (@threadings.size == before.threadings.size or (@event == :trial and has_no_leap)) {
    identical(@now.player, steered.carried_by(air))
  }
}

// Once the player's ring has faded, the puffs move just as they would if it weren't there.
spec fn Run.ignores_faded_ring(self, before: Run) -> Bool {
  puffs = before.now.puff_rings()
  if before.now.player.has_faded() {
    identical(
      @now.puff_rings(),
      unfaded(puffs.map(ring => ring.carried_by(puffs))) + @now.newborn(@course),
    )
  }
}

// No leap is taken away, or scored again as another link of its chain, and nothing counts after the
// end.
spec fn Run.keeps_what_was_counted(self, before: Run) -> Bool {
  goes_on_from(@leaps_with_links(), before.leaps_with_links())
    and if before.ending is not none {
      identical(
        (@ending, @threadings, @arrivals),
        (before.ending, before.threadings, before.arrivals),
      )
    }
}

fn ending_at(course: Course, now: Procession) -> Ending? {
  outcome: Outcome = if now.player.x >= course.length {
    if course.chimney_x(F64(now.tick)) < course.length { :beat_engine } else { :followed_engine }
  } else if now.player.has_faded() {
    :faded
  } else {
    return none
  }

  Ending { tick: now.tick, outcome }
}

// Returns the threadings that this tick completes, and gives the player's ring their steam.
fn thread_puffs(event: Event, earlier: [Threading], edit now: Procession) -> List<Threading> {
  claim if (old now).tells_puffs_apart() { now.has_followed(old now, result) }

  // A threading moves no ring, and makes no puff a spare.
  claim now.tick == old now.tick and identical(now.puff_rings(), old now.puff_rings())
  claim identical(now.player, Ring { ..old now.player, steam: now.player.steam })
  claim every due: Int? {
    if (old now).has_no_spare_in_air_but(due) { now.has_no_spare_in_air_but(due) }
  }

  claim if every one in result { event == :trial and not is_leap(one, earlier) } {
    identical(now.player, old now.player)
  }

  threadings = now.follow_passages()
  scoops = threadings.count(threading => event == :race or is_leap(threading, earlier))
  if scoops > 0 {
    now.player.steam = min(now.player.steam + threading_steam * F64(scoops), 1.0)
  }

  threadings
}

// Judges every gate that the ring has got to, so that none is skipped however fast it's going.
fn judge_gates(course: Course, edit now: Procession, edit arrivals: List<Arrival>) {
  proved require arrivals.size <= course.gates().size
  claim old arrivals.size <= arrivals.size <= course.gates().size
  claim every i, arrival in arrivals {
    if i < old arrivals.size {
      arrival == (old arrivals)[i]
    } else {
      arrival == Arrival { tick: now.tick, gate: course.gates()[i], ring: rounded(now.player) }
        and arrival.gate.is_reached_by(now.player)
    }
  }

  claim if course.gates().get(arrivals.size) is some(next) { not next.is_reached_by(now.player) }

  // A gate moves no ring, and changes the player's steam only if it's missed.
  claim if are_cleared_from(arrivals, old arrivals.size) { identical(now, old now) }
  claim identical(now, Procession {
    ..old now,
    player: Ring { ..old now.player, steam: now.player.steam },
  })

  ring = Outline.of(now.player)
  while course.gates().get(arrivals.size) is some(gate) and gate.x <= ring.x {
    arrival = Arrival { tick: now.tick, gate, ring }
    if arrival.verdict() != :cleared { now.player.steam *= kept_after_miss }
    arrivals.push(arrival)
  }
}
