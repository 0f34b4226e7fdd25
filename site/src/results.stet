// How a run went, and what to do next.
import browser
import icons { Icon }
import ./game
import ./report { Report }
import ./rules/course { Course }
import ./rules/event { Event }
import ./rules/goal { goals_of }
import ./rules/leap { Leap, longest_chain, points_of }
import ./rules/run { Ending }
import ./rules/readings { time_of }

fn headline(ending: Ending) -> Text {
  shortfall = game.course.length - game.run.film.frames[ending.tick].player.x
  match ending.outcome {
    :beat_engine | :followed_engine if game.event == :trial => "Out in {time_of(ending.tick)}"
    :beat_engine => "First out, in {time_of(ending.tick)}!"
    :followed_engine => "Out after the engine, in {time_of(ending.tick)}"
    :faded => "Faded {shortfall.ceil()} m from daylight"
  }
}

table steam_advice(event: Event) -> Str {
  :race  => "Thread puffs to top up your steam."
  :trial => "Only leaps bring steam."
}

pub view Results(ending: Ending) {
  var shows_report = false
  live next_course = Course.all.get(Int(game.course) + 1)

  <section class="results" aria-label="Result">
    <h2>{headline(ending)}</h2>
    if game.event == :trial { <Leaps leaps={game.run.leaps()}/> }
    <p class="totals">
      "{game.run.threadings.size.with_noun("threading", "threadings")} · "
      "{game.run.gates_cleared()} of {game.course.gates().size} gates"
      if game.is_new_best { <strong>" · new best"</strong> }
    </p>
    if ending.outcome == :faded {
      <p class="muted">{steam_advice(game.event)} " A missed gate spills it."</p>
    } else {
      <Goals/>
    }
    <div class="choices">
      // In a short window, autofocus would scroll the headline away.
      <button
        class="primary"
        on.mount={element.focus(prevent_scroll: true)}
        on.click={game.start(game.course)}
      >
        "Fly again"
      </button>
      if ending.outcome != :faded and @next_course is some(next) {
        <button on.click={game.start(next)}>"Next tunnel"</button>
      }
      <button on.click={@shows_report = true}>"Gate report"</button>
      <button class="ghost" on.click={game.show_menu(game.course)}>"Menu"</button>
    </div>
    if @shows_report { <Report on.close={@shows_report = false}/> }
  </section>
}

view Leaps(leaps: [Leap]) {
  <p class="leaps">
    <b>{points_of(leaps).with_noun("point", "points")}</b>
    " · {leaps.size.with_noun("leap", "leaps")} · longest chain {longest_chain(leaps)}"
  </p>
}

view Goals() {
  <ul class="goals">
    for goal in goals_of(game.event) {
      is_met = goal.is_met_by(game.run)
      <li class.met={is_met}>
        <span
          class="star"
          class.earned={is_met}
          role="img"
          aria-label={if is_met { "Earned" } else { "Not earned" }}
        >
          <Icon name={icons.star}/>
        </span>
        {goal.label}
      </li>
    }
  </ul>
}
