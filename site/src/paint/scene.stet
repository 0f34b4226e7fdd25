// Puts the whole picture together, from the back to the front.
import browser
import math { pi }
import ../rules/course { Course, is_puff_due }
import ../rules/figure { figures_on }
import ../rules/gate { Gate }
import ../rules/outline { Outline, meters }
import ../rules/partner { Partner }
import ../rules/procession { Procession }
import ../rules/run { Run }
import ../rules/ring { Ring, tick_seconds }
import ./brush { Pen }
import ./camera { Camera }
import ./daylight
import ./engine { chimney_top }
import ./gates { Aspect }
import ./leaps
import ./rings { Half, Cloud, player_color, puff_color }
import ./trails
import ./train
import ./tunnel

// The pictures that are drawn once for a tunnel.
pub type Stamps { pub readonly course: Course, bay: HTMLCanvasElement, player: Cloud, puff: Cloud }

pub fn Stamps.new(course: Course) -> Stamps {
  Stamps {
    course,
    bay: tunnel.new_bay(course),
    player: Cloud(player_color),
    puff: Cloud(puff_color),
  }
}

// The player's ring is at the share `across` of the picture's width. A dimmed wall sets off the
// strands. `points_side` is 1 to show points ahead of the ring, and -1 to show them behind it.
pub data Shot { across: F64, strand_ticks: Int, is_dimmed: Bool = false, points_side: F64 = -1.0 }

// Paints the run as it was at a moment.
pub fn paint(canvas: HTMLCanvasElement, stamps: Stamps, run: Run, moment: F64, shot: Shot) {
  pen = brush.sharp_pen(canvas) else return
  frame = run.film.at(moment)
  camera = Camera(F64(canvas.client_width), F64(canvas.client_height), frame.player.x, shot.across)
  brush.look_through(pen, camera)

  tunnel.paint_wall(pen, camera, stamps.bay)
  if shot.is_dimmed {
    brush.box(pen, camera.left, camera.bottom(), camera.width, camera.height, "#08071080")
  }

  daylight.paint(pen, camera, run.course)
  tunnel.paint_track(pen, camera)
  in_view = gates_in_view(camera, run, frame)
  for (gate, aspect) in in_view { gates.paint_back(pen, gate, aspect) }
  train.paint(pen, camera, run.course, moment)
  paint_rising_puff(pen, stamps, frame.tick, moment)
  if moment > 0.0 {
    trails.paint_strands(pen, run.film, moment, shot.strand_ticks)
  }

  paint_rings(pen, camera, stamps, frame, moment)
  for (gate, aspect) in in_view { gates.paint_front(pen, gate, aspect) }
  for threading in run.threadings { trails.paint_sparks(pen, run.film, moment, threading) }
  if Partner.of(run, frame.tick) is some(partner) and frame.ring_of(partner.id) is some(puff) {
    leaps.paint_mark(pen, puff)
  }

  figures = figures_on(run.leaps(), frame.tick)
  leaps.paint_points(pen, frame.player, moment, figures, shot.points_side)
}

fn gates_in_view(camera: Camera, run: Run, frame: Procession) -> List<(Gate, Aspect)> {
  arrivals = run.arrivals_by(frame.tick)
  var found = List<(Gate, Aspect)>()
  for i, gate in run.course.gates() {
    if not camera.sees(meters(gate.x) - gates.beam_length, meters(gate.x) + 3.0) { continue }
    aspect: Aspect = match arrivals.get(i) {
      some(arrival) => Aspect.after(arrival.verdict())
      none => if gate.judge(Outline.of(frame.player)) == :cleared { :clear } else { :waiting }
    }

    found.push((gate, aspect))
  }

  found
}

const rising_ticks = 40

// A puff leaves the chimney lying flat, and has tipped upright by the time that it joins the rest.
fn paint_rising_puff(pen: Pen, stamps: Stamps, tick: Int, moment: F64) {
  for due in tick + 1..=tick + rising_ticks {
    if not is_puff_due(due) { continue }
    progress = (1.0 - (F64(due) - moment) / F64(rising_ticks)).clamp(0.0, 1.0)
    grown = progress * (2.0 - progress)
    puff = stamps.course.puff(due)
    y = chimney_top + (puff.y - chimney_top) * grown
    brush.shifted(pen, stamps.course.chimney_x(moment), y, () => {
      pen.rotate((1.0 - progress * progress) * pi / 2.0)
      pen.scale(0.15 + 0.85 * grown, 0.15 + 0.85 * grown)
      age = (moment - F64(due)) * tick_seconds
      for half in Half.all {
        rings.paint_half(pen, Ring { ..puff, x: 0.0, y: 0.0 }, half, stamps.puff, age)
      }
    })
  }
}

data Wreath { ring: Ring, cloud: Cloud, age: F64 }

// Nested rings look right if the far halves go from large to small, and the near halves go back.
fn paint_rings(pen: Pen, camera: Camera, stamps: Stamps, frame: Procession, moment: F64) {
  player = frame.player
  var wreaths = frame.puffs.map(puff => {
    Wreath { ring: puff.ring, cloud: stamps.puff, age: (moment - F64(puff.id.born)) * tick_seconds }
  })

  wreaths.push(Wreath { ring: player, cloud: stamps.player, age: moment * tick_seconds })
  wreaths.retain(wreath => camera.sees(wreath.ring.x - 1.0, wreath.ring.x + 1.0))
  wreaths.sort_by(wreath => wreath.ring.radius)

  brush.glow(
    pen,
    player.x,
    player.y,
    player.radius + 2.2,
    player_color,
    0.3 * rings.opacity_of(player),
  )
  for wreath in reverse wreaths {
    rings.paint_half(pen, wreath.ring, :far, wreath.cloud, wreath.age)
  }

  for wreath in wreaths {
    rings.paint_half(pen, wreath.ring, :near, wreath.cloud, wreath.age)
  }
}
