// The figures and the notices for one tick of a run, whether it's being flown or replayed.
import ./leap { points_of }
import ./outline { Outline, meters, rounded }
import ./partner { Partner, leads_toward }
import ./run { Arrival, Run }
import ./ring { faintest_steam, tick_seconds, ticks_per_second }

// A gate is announced from this many meters away, and its verdict stays up for this many ticks.
pub const sighting_distance = 22.0
const verdict_ticks: Int = 3 * ticks_per_second

pub data Readings {
  distance: F64,
  engine_distance: F64,
  steam_percent: Int,
  kilometers_per_hour: Int,
  threadings: Size,
  points: Int,
  gates_cleared: Size,
  advice: Text?,
  hint: Text?,
  latest_arrival: Arrival?,
}

pub fn Readings.of(run: Run, tick: Int) -> Readings {
  // Every threading so far is on the gauge, whichever ring went through the other.
  claim result.threadings == run.threadings.count(threading => threading.tick <= tick)
  claim result.points == points_of(run.leaps().filter(leap => leap.threading.tick <= tick))
  claim result.gates_cleared == run.arrivals.count(
    arrival => arrival.tick <= tick and arrival.gate.judge(arrival.ring) == :cleared
  )

  // Whatever a verdict is, it's up for three seconds, unless a later one takes its place.
  claim result.latest_arrival
    == run.arrivals.last_where(arrival => 0 <= tick - arrival.tick < 3 * ticks_per_second)

  // There's a hint just while a puff is marked, and it never sends the player away from that puff.
  claim (result.hint is none) == (Partner.of(run, tick) is none)
  claim if result.hint is some(hint) and Partner.of(run, tick) is some(partner) {
    hint == partner.hint(run.film.frames[tick].player)
      and run.film.frames[tick].ring_of(partner.id) is some(puff)
      and leads_toward(hint, rounded(puff).x - rounded(run.film.frames[tick].player).x)
  }

  player = run.film.frames[tick].player
  arrivals = run.arrivals_by(tick)
  step = player.x - run.film.frames[max(tick - 1, 0)].player.x
  steam = (player.steam - faintest_steam) / (1.0 - faintest_steam)
  Readings {
    distance: player.x,
    engine_distance: run.course.chimney_x(F64(tick)),
    steam_percent: (steam * 100.0).ceil().to_int_clamped(0, 100),
    kilometers_per_hour: (step / tick_seconds * 3.6).round().to_int_clamped(),
    threadings: run.threadings.count(threading => threading.tick <= tick),
    points: points_of(run.leaps_by(tick)),
    gates_cleared: arrivals.count(arrival => arrival.verdict() == :cleared),
    advice: advice(run, tick),
    hint: Partner.of(run, tick).map(partner => partner.hint(player)),
    latest_arrival: arrivals.last_where(arrival => tick < arrival.tick + verdict_ticks),
  }
}

// What the ring would have to do to clear the next gate, once that's in sight.
fn advice(run: Run, tick: Int) -> Text? {
  player = run.film.frames[tick].player
  gate = try run.course.gates().get(run.arrivals_by(tick).size)
  if meters(gate.x) - player.x > sighting_distance or player.has_faded() { return none }

  action: Text = match gate.judge(Outline.of(player)) {
    :cleared => "hold steady"
    :wrong_size(size) => size.advice
    :wrong_position(position) => position.advice
    :both_wrong(size, position) => "{size.advice} and {position.advice}"
  }

  "{gate.kind.label} ahead: {action}"
}

pub fn Readings.engine_gap(self) -> Text {
  gap = @engine_distance - @distance
  if gap.abs() < 0.5 { return "level" }
  "{gap.abs().round()} m {if gap > 0.0 { "ahead" } else { "behind" }}"
}

pub fn time_of(ticks: Int) -> Text { "{(F64(ticks) * tick_seconds).to_fixed(2)} s" }
