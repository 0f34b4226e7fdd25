// The first screen, where a tunnel and an event are chosen.
import icons { Icon }
import widgets/tabs
import ./game
import ./records
import ./rules/course { Course }
import ./rules/event { Event }
import ./rules/goal { goals_of }

table blurb(course: Course) -> Str {
  :primrose => "Roomy gates, and tips as you go."
  :kilsby   => "The puffs wander, and the gates close in."
  :severn   => "Long climbs and dives under the river."
  :woodhead => "Thin beams, tiny hoops and no rest."
}

pub view Menu() {
  <section class="title-card">
    <h1>"Leapfrogging " <span>"Steam Rings"</span></h1>
    <p class="pitch">
      match game.event {
        :race => {
          "You're a ring of steam. Thread the engine's puffs to slingshot ahead, fit every gate, and "
          "beat the train to daylight before you fade."
        }
        :trial => {
          "Go through a puff, then widen to let it through you, and keep taking turns. Each swap is "
          "a leap, and only leaps bring steam and points."
        }
      }
    </p>
    <Events/>
    <Tunnels/>
    <button class="primary fly" autofocus on.click={game.start(game.course)}>
      <Icon name={icons.wind}/>"Fly"
    </button>
    <ControlsGuide/>
  </section>
}

view Events() {
  <div class="events">
    <div class="segmented" role="group" aria-label="Event">
      for choice in Event.all {
        <button aria-pressed={choice == game.event} on.click={game.choose(game.course, choice)}>
          {choice.label}
        </button>
      }
    </div>
    <p class="muted">"A trial is won by leapfrogging."</p>
  </div>
}

view Tunnels() {
  <div class="tunnels">
    <tabs.Tabs
      id="tunnels"
      aria-label="Tunnel"
      items={Course.all}
      selected={game.course}
      on.select={game.show_menu(value)}
    >
      view label(course) {
        {course.title}
        <Stars count={records.best_in(game.event, course)?.stars else 0}/>
      }
    </tabs.Tabs>
    <tabs.Panel id="tunnels">
      <p>{blurb(game.course)}</p>
      <p class="muted facts">
        "{game.course.length} m · {game.course.gates().size} gates"
        if records.best_in(game.event, game.course) is some(best) { " · best run {best.words}" }
      </p>
    </tabs.Panel>
  </div>
}

view Stars(count: Int) {
  <span class="stars" role="img" aria-label={count.with_noun("star", "stars")}>
    for star in 0..goals_of(game.event).size {
      <span class="star" class.earned={star < count}><Icon name={icons.star}/></span>
    }
  </span>
}

pub view ControlsGuide() {
  <dl class="guide">
    <dt><kbd>"→"</kbd></dt>
    <dd><b>"Tighten"</b> " to speed up, and burn more steam"</dd>
    <dt><kbd>"←"</kbd></dt>
    <dd><b>"Widen"</b> " to slow down, and let puffs through"</dd>
    <dt><kbd>"↑"</kbd> <kbd>"↓"</kbd></dt>
    <dd><b>"Climb and dive"</b></dd>
    <dt><Icon name={icons.pointer}/></dt>
    <dd>"Or drag in those directions, or use WASD"</dd>
    if game.event == :trial {
      <dt><kbd>"Space"</kbd></dt>
      <dd><b>"Call a spare puff,"</b> " once in each trial"</dd>
    }
  </dl>
}
