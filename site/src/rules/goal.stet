// The three goals of each event, and the stars that a run earns by meeting them.
import ./event { Event }
import ./leap { points_of }
import ./run { Outcome, Run }

const points_for_star = 50

pub table Goal | label: Str {
  escape       | "Reach daylight"
  clear_gates  | "Clear every gate"
  beat_engine  | "Beat the engine"
  score_points | "Score {points_for_star} points"
}

pub table goals_of(event: Event) -> [Goal; 3] {
  :race  => [:escape, :clear_gates, :beat_engine]
  :trial => [:escape, :clear_gates, :score_points]
}

// A ring that fades in the tunnel earns nothing.
pub fn Goal.is_met_by(self, run: Run) -> Bool {
  spec is_out = run.is_ring_out(run.last_flown_tick())
  claim result
    == (is_out and match self {
      :escape => true
      :clear_gates => every i, gate in run.course.gates() {
        run.arrivals.get(i) is some(arrival) and gate.judge(arrival.ring) == :cleared
      }
      :beat_engine => run.is_chimney_inside(run.last_flown_tick())
      :score_points => points_of(run.leaps()) >= 50
    })

  outcome = run.ending?.outcome else return false
  is_clean = run.gates_cleared() == run.course.gates().size
  @is_met_at(Finish { outcome, is_clean, points: points_of(run.leaps()) })
}

// All that the goals go by. It's apart from Run so that a test can try a finish that would be hard
// to fly, such as one with 49 points. A run is clean if it cleared every gate.
data Finish { outcome: Outcome, is_clean: Bool, points: Int }

fn Goal.is_met_at(self, finish: Finish) -> Bool {
  if finish.outcome == :faded { return false }

  match self {
    :escape => true
    :clear_gates => finish.is_clean
    :beat_engine => finish.outcome == :beat_engine
    :score_points => finish.points >= points_for_star
  }
}

pub type Stars = Int where 1 <= it <= 3

pub fn stars_of(run: Run) -> Stars? {
  Stars.of(goals_of(run.event).count(goal => goal.is_met_by(run)))
}
