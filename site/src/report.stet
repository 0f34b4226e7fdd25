// A report of each gate that the ring reached: what it asked for, and what it got.
import fields
import extra/data_table { column }
import widgets/dialog
import ./controls
import ./game
import ./rules/gate { Gate }
import ./rules/outline { meters }
import ./rules/run { Arrival }

data Line { name: Text, wanted: Text, ring: Text, verdict: Text, is_cleared: Bool, tick: Int }
Line is fields.Fields

fn Line.of(number: Int, arrival: Arrival) -> Line {
  (gate, ring) = (arrival.gate, arrival.ring)
  Line {
    name: "{gate.kind.label} {number}",
    wanted: wanted_size(gate),
    ring: "{across(ring.radius)} m, {offset(ring.y - gate.y)}",
    verdict: arrival.verdict().words(),
    is_cleared: arrival.verdict() == :cleared,
    tick: arrival.tick,
  }
}

fn across(radius: Int) -> Text { meters(radius * 2).to_fixed(2) }

fn wanted_size(gate: Gate) -> Text {
  match gate.kind {
    :hoop => "up to {across(gate.largest)} m"
    :signal => "{across(gate.smallest)} to {across(gate.largest)} m"
  }
}

fn offset(rise: Int) -> Text {
  if rise == 0 { return "centered" }
  "{rise.abs()} cm {if rise > 0 { "above" } else { "below" }} center"
}

pub view Report(on.close) {
  live lines = List.filled_by(game.run.arrivals.size, i => Line.of(i + 1, game.run.arrivals[i]))
  live columns = [
    column("name", "Gate", sortable: false),
    column("wanted", "Size wanted", sortable: false),
    column("ring", "Your ring", sortable: false),
    column("verdict", "Verdict", sortable: false),
    column("tick", "Replay", sortable: false),
  ]
  live table = data_table.table(@lines, line => line.name, @columns)

  fn watch(tick: Int) {
    game.replay_approach_to(tick)
    on.close()
  }

  // A keydown never leaves a dialog. This one has no shortcuts and leaves its keys to the browser,
  // so it doesn't call keyboard.press. But a key that goes down here may steer the next run.
  <dialog.Dialog
    class="report"
    aria-label="Gate report"
    on.close={on.close()}
    on.keydown={controls.hold_key(event)}
  >
    <h2>"Gate report"</h2>
    <data_table.Table table={@table} label="Gates" empty="Your ring faded before the first gate.">
      view cell(line, field) {
        match field {
          "verdict" => <span class={if line.is_cleared { "success" } else { "danger" }}>
            {line.verdict}
          </span>
          "tick" => <button
            class="small"
            aria-label="Watch {line.name}"
            on.click={watch(line.tick)}
          >
            "Watch"
          </button>
          else => "{@table.cell_text(line, field)}"
        }
      }
    </data_table.Table>
    <footer><button on.click={on.close()}>"Close"</button></footer>
  </dialog.Dialog>
}
