// The run that's on the screen, and the clock that moves it.
import ./controls
import ./records
import ./rules/course { Course }
import ./rules/cues { cues_on }
import ./rules/event { Event }
import ./rules/film { Pace }
import ./rules/pilot
import ./rules/run { Run }
import ./rules/readings { Readings }
import ./rules/ring { ticks_per_second }
import ./speaker

// Behind the menu, the pilot flies the chosen tunnel and event.
pub type Phase = menu | flying | paused | replay

const ticks_per_count = 40
const approach_ticks = 75

// The pilot's run is joined this far in, when it's in sight of the engine.
const demo_start = 1260.0

pub var phase = Phase.menu
pub var run = Run(:primrose)
pub var is_new_best = false
pub var is_replaying = false
pub var pace = Pace.half

// The moment that's shown, in ticks since the run's start. It's negative during the countdown.
pub var moment = demo_start

pub live course = @run.course
pub live event = @run.event

// The gauges stop where the run ended.
pub live tick = @moment.to_int_clamped(0, max(@run.ending?.tick else @run.now.tick, 0))
pub live readings = Readings.of(@run, @tick)

pub live countdown = (-@moment / F64(ticks_per_count)).ceil().to_int_clamped(0, 3)
pub live can_call_spare = @phase == :flying and @countdown == 0 and @run.can_call_spare()

pub fn show_menu(course: Course) { choose(course, @event) }

// This is the only way to change the event.
pub fn choose(course: Course, event: Event) {
  @phase = :menu
  @run = Run(course, event: event)
  @moment = demo_start
}

pub fn start(course: Course) {
  @phase = :flying
  @run = Run(course, event: @event)
  @moment = F64(-3 * ticks_per_count)
  controls.carry_on_from(@run.now.player)
  speaker.wake()
  speaker.play(:count)
}

pub fn call_spare() {
  if @can_call_spare { @run.call_spare() }
}

pub fn pause() {
  controls.forget_drag()
  if @phase == :flying { @phase = :paused }
}

pub fn resume() {
  if @phase == :paused { @phase = :flying }
}

// A key that's let go in another window is never reported.
task pause_when_left {
  loop {
    await Window.wait_for(["blur", "visibilitychange"])
    controls.forget_keys()
    pause()
  }
}

pub fn pass_time(seconds: F64) {
  ticks = seconds * F64(ticks_per_second)
  match @phase {
    :menu => fly_demo(ticks)
    :flying => fly_player(ticks)
    :paused => {}
    :replay => play_replay(ticks)
  }
}

fn fly_demo(ticks: F64) {
  @moment += ticks
  while F64(@run.now.tick) < @moment { @run.advance(pilot.steer(@run)) }
  if @run.is_played_out() { show_menu(@run.course) }
}

fn fly_player(ticks: F64) {
  was_on = @run.ending is none
  while F64(@run.now.tick) < @moment + ticks {
    @run.advance(controls.steering_for(@run.now.player))
  }

  play_on_to(@moment + ticks)

  // The score is saved at the line, since the player may leave while the rings run out.
  if was_on and @run.ending is not none { @is_new_best = records.enter(@run) }
  if @run.is_played_out() { replay_approach_to(0) }
}

// Moves on to a later moment, and sounds whatever happens on the way.
fn play_on_to(later: F64) {
  for passed in @moment.floor().to_int_clamped() + 1..=later.floor().to_int_clamped() {
    if passed >= 0 {
      for cue in cues_on(@run, passed) { speaker.play(cue) }
    } else if passed % ticks_per_count == 0 {
      speaker.play(:count)
    }
  }

  @moment = later
}

// Plays the replay from a little before this tick.
pub fn replay_approach_to(target: Int) {
  @phase = :replay
  @moment = F64(max(target - approach_ticks, 0))
  @is_replaying = true
}

fn play_replay(ticks: F64) {
  if not @is_replaying { return }
  end = F64(@run.film.last_tick())
  play_on_to(min(@moment + ticks * @pace.rate, end))
  @is_replaying = @moment < end
}

pub fn toggle_replay() {
  if @moment >= F64(@run.film.last_tick()) { @moment = 0.0 }
  @is_replaying = not @is_replaying
}

// The replay stops, so that it doesn't run out from under the hand that's moving it.
pub fn seek(to: Int) {
  @moment = F64(to)
  @is_replaying = false
}

pub fn set_pace(chosen: Pace) { @pace = chosen }
