// Decides when one ring has passed wholly through another.
import ./outline { Outline, rim }

pub type Side = behind | ahead

// Whether a ring is the one that goes through, or the one that's gone through.
pub type Role = inner | outer

// Where a ring is beside another. They're apart if there's clear air between them along the tunnel.
// Otherwise one is nested in the other's hole, or they're merely abreast.
pub type Place = apart(Side) | nested(Role) | abreast

fn fits_inside(inner: Outline, outer: Outline) -> Bool {
  claim result
    == (inner.top() + rim <= outer.top() - rim and inner.bottom() - rim >= outer.bottom() + rim)

  (inner.y - outer.y).abs() + inner.radius + 2 * rim <= outer.radius
}

pub fn place_of(ring: Outline, other: Outline) -> Place {
  spec is_level = ring.x + rim >= other.x - rim and ring.x - rim <= other.x + rim
  claim (result == :apart(:behind)) == (ring.x + rim < other.x - rim)
  claim (result == :apart(:ahead)) == (ring.x - rim > other.x + rim)
  claim (result == :nested(:inner)) == (is_level and fits_inside(ring, other))
  claim (result == :nested(:outer)) == (is_level and fits_inside(other, ring))

  lead = ring.x - other.x
  if lead.abs() > 2 * rim {
    return :apart(if lead > 0 { :ahead } else { :behind })
  }

  if fits_inside(ring, other) { return :nested(:inner) }
  if fits_inside(other, ring) { return :nested(:outer) }
  :abreast
}

// How far two rings have got with a threading. Two that haven't been seen apart yet are spoiled.
pub type Passage = ready(Side) | underway(Side, Role) | spoiled

pub table next(passage: Passage, place: Place) -> Passage {
  _                    | :apart(side)    => :ready(side)
  :ready(entry)        | :nested(role)   => :underway(entry, role)
  :underway(_, :inner) | :nested(:inner) => passage
  :underway(_, :outer) | :nested(:outer) => passage
  _                    | _               => :spoiled
}

// The ring's role, if its coming to this place completes a threading.
pub table completed(passage: Passage, place: Place) -> Role? {
  :underway(:behind, role) | :apart(:ahead)  => role
  :underway(:ahead, role)  | :apart(:behind) => role
  _                        | _               => none
}

// The passage of two rings that have been in the first `count` of these places, one on each tick.
pub spec fn passage_after(places: [Place], count: Int) -> Passage {
  if 0 < count <= places.size {
    next(passage_after(places, count - 1), places[count - 1])
  } else {
    :spoiled
  }
}

pub proof fn passage_ignores_what_follows(places: [Place], later: Place, count: Int) {
  require 0 <= count <= places.size
  claim passage_after(places + [later], count) == passage_after(places, count)
}

// Whether the ring came in from the `entry` side, and then stayed nested until just before `end`.
spec fn has_entered(places: [Place], end: Int, entry: Side, role: Role) -> Bool {
  require 0 <= end <= places.size

  any start in 0..end - 1 {
    places[start] == :apart(entry)
      and every tick in start + 1..end { places[tick] == :nested(role) }
  }
}

proof fn underway_means_entered(places: [Place], end: Int, entry: Side, role: Role) {
  require 0 <= end <= places.size
  claim (passage_after(places, end) == :underway(entry, role))
    == has_entered(places, end, entry, role)

  if end > 0 { underway_means_entered(places, end - 1, entry, role) }
}

// Whether one ring comes out of the other on this tick, having gone in on the far side and stayed
// within its hole all the way.
pub spec fn is_whole_passage(places: [Place], tick: Int, role: Role) -> Bool {
  require 0 <= tick < places.size

  (has_entered(places, tick, :behind, role) and places[tick] == :apart(:ahead))
    or (has_entered(places, tick, :ahead, role) and places[tick] == :apart(:behind))
}

// However two rings move, a threading counts on just those ticks.
pub proof fn counts_only_whole_passages(places: [Place], tick: Int, role: Role) {
  require 0 <= tick < places.size
  claim (completed(passage_after(places, tick), places[tick]) == role)
    == is_whole_passage(places, tick, role)

  // The ring may have overtaken the other.
  underway_means_entered(places, tick, :behind, role)

  // Or it may have been overtaken.
  underway_means_entered(places, tick, :ahead, role)
}

// One passage never counts twice. For a second count, the rings have to nest again after the first.
pub proof fn counts_once(places: [Place], first: Int, second: Int) {
  require 0 <= first < second < places.size
  require completed(passage_after(places, first), places[first]) is not none
  require completed(passage_after(places, second), places[second]) is not none
  claim places[first] is :apart(_)
  claim first < second - 1 and places[second - 1] is :nested(_)
}
