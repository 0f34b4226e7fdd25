// What a run's list of threadings has to be, going only by where its film shows the rings. None of
// this is built into the page.
import ./procession { Procession, PuffId, Threading }
import ./threading {
  Place, counts_only_whole_passages, is_whole_passage, passage_after, passage_ignores_what_follows,
}

spec fn places_beside(frames: [Procession], id: PuffId) -> [Place] {
  frames.map(frame => frame.place_beside(id))
}

// Whether the frames show this puff and the player's ring pass wholly through one another, in these
// roles, and come clear on this tick.
spec fn shows(frames: [Procession], one: Threading) -> Bool {
  0 <= one.tick < frames.size
    and is_whole_passage(places_beside(frames[..one.tick + 1], one.puff), one.tick, one.role)
}

// Whether the list has every threading that the frames show, no other, and none of them twice.
pub spec fn is_tally_of(threadings: [Threading], frames: [Procession]) -> Bool {
  opaque

  threadings.all_distinct(one => (one.tick, one.puff))
    and every one: Threading { threadings.has(one) == shows(frames, one) }
}

// Whether each puff's passage is what its places in the frames have made it.
pub spec fn is_up_to_date(now: Procession, frames: [Procession]) -> Bool {
  opaque

  every id: PuffId {
    now.passage_through(id) == passage_after(places_beside(frames, id), frames.size)
  }
}

// Following the passages for one more frame keeps the tally right. `moved` is the procession once
// the rings have moved on from `before`, and `now` is the same with its passages followed.
pub proof fn tally_goes_on(
  frames: [Procession],
  threadings: [Threading],
  before: Procession,
  moved: Procession,
  now: Procession,
  found: [Threading],
) {
  require is_tally_of(threadings, frames) and is_up_to_date(before, frames)
  require moved.carries_on_from(before)
    and now.has_followed(moved, found)
    and now.tick == frames.size
  claim is_tally_of(threadings + found, frames + [now])
  claim is_up_to_date(now, frames + [now])

  // A puff that has just faded makes no difference, since it's no longer beside anything.
  prove every id: PuffId {
    moved.passage_through(id) == before.passage_through(id) or now.place_beside(id) == :abreast
  }

  prove every id: PuffId {
    now.passage_through(id) == passage_after(places_beside(frames + [now], id), frames.size + 1)
  } by {
    // The new frame takes each passage on from where the earlier ones left it.
    passage_ignores_what_follows(places_beside(frames, id), now.place_beside(id), frames.size)
  }

  prove every one: Threading {
    shows(frames + [now], one) == (shows(frames, one) or found.has(one))
  } by {
    passage_ignores_what_follows(
      places_beside(frames, one.puff),
      now.place_beside(one.puff),
      frames.size,
    )
    counts_only_whole_passages(places_beside(frames + [now], one.puff), frames.size, one.role)
  }
}
