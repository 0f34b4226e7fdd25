// The race that's on the screen, and the clock that moves it.
import ./controls
import ./records
import ./rules/course { Course }
import ./rules/cues { cues_on }
import ./rules/event { Event }
import ./rules/film { Pace }
import ./rules/pilot
import ./rules/race { Race }
import ./rules/readings { Readings }
import ./rules/ring { ticks_per_second }
import ./speaker

// Behind the menu, the pilot flies the chosen tunnel and event.
pub type Phase = menu | racing | paused | replay

const ticks_per_count = 40
const approach_ticks = 75

// The pilot's race is joined this far in, when it's in sight of the engine.
const demo_start = 1260.0

pub var phase = Phase.menu
pub var race = Race(:primrose)
pub var is_new_best = false
pub var is_replaying = false
pub var pace = Pace.half

// The moment that's shown, in ticks since the race's start. It's negative during the countdown.
pub var moment = demo_start

pub live course = @race.course
pub live event = @race.event

// The gauges stop where the race ended.
pub live tick = @moment.to_int_clamped(0, max(@race.ending?.tick else @race.now.tick, 0))
pub live readings = Readings.of(@race, @tick)

pub live countdown = (-@moment / F64(ticks_per_count)).ceil().to_int_clamped(0, 3)
pub live can_call_spare = @phase == :racing and @countdown == 0 and @race.has_spare()

pub fn show_menu(course: Course) { choose(course, @event) }

// This is the only way to change the event.
pub fn choose(course: Course, event: Event) {
  @phase = :menu
  @race = Race(course, event: event)
  @moment = demo_start
}

pub fn start(course: Course) {
  @phase = :racing
  @race = Race(course, event: @event)
  @moment = F64(-3 * ticks_per_count)
  controls.carry_on_from(@race.now.player)
  speaker.wake()
  speaker.play(:count)
}

pub fn call_spare() {
  if @can_call_spare { @race.call_spare() }
}

pub fn pause() {
  controls.forget_drag()
  if @phase == :racing { @phase = :paused }
}

pub fn resume() {
  if @phase == :paused { @phase = :racing }
}

// A key that's let go in another window is never reported.
task pause_when_left {
  loop {
    await Window.wait_for(["blur", "visibilitychange"])
    controls.forget_keys()
    pause()
  }
}

pub fn pass_time(seconds: F64) {
  ticks = seconds * F64(ticks_per_second)
  match @phase {
    :menu => run_demo(ticks)
    :racing => run_race(ticks)
    :paused => {}
    :replay => run_replay(ticks)
  }
}

fn run_demo(ticks: F64) {
  @moment += ticks
  while F64(@race.now.tick) < @moment { @race.advance(pilot.steer(@race)) }
  if @race.is_played_out() { show_menu(@race.course) }
}

fn run_race(ticks: F64) {
  was_racing = @race.ending is none
  while F64(@race.now.tick) < @moment + ticks {
    @race.advance(controls.steering_for(@race.now.player))
  }

  play_on_to(@moment + ticks)

  // The score is saved at the line, since the player may leave while the rings run out.
  if was_racing and @race.ending is not none { @is_new_best = records.enter(@race) }
  if @race.is_played_out() { replay_approach_to(0) }
}

// Moves on to a later moment, and sounds whatever happens on the way.
fn play_on_to(later: F64) {
  for passed in @moment.floor().to_int_clamped() + 1..=later.floor().to_int_clamped() {
    if passed >= 0 {
      for cue in cues_on(@race, passed) { speaker.play(cue) }
    } else if passed % ticks_per_count == 0 {
      speaker.play(:count)
    }
  }

  @moment = later
}

// Plays the replay from a little before this tick.
pub fn replay_approach_to(target: Int) {
  @phase = :replay
  @moment = F64(max(target - approach_ticks, 0))
  @is_replaying = true
}

fn run_replay(ticks: F64) {
  if not @is_replaying { return }
  end = F64(@race.film.last_tick())
  play_on_to(min(@moment + ticks * @pace.rate, end))
  @is_replaying = @moment < end
}

pub fn toggle_replay() {
  if @moment >= F64(@race.film.last_tick()) { @moment = 0.0 }
  @is_replaying = not @is_replaying
}

// The replay stops, so that it doesn't run out from under the hand that's moving it.
pub fn seek(to: Int) {
  @moment = F64(to)
  @is_replaying = false
}

pub fn set_pace(chosen: Pace) { @pace = chosen }
