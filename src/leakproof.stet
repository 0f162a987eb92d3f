// What it means for a whole step to let no smoke or heat through a wall, and why its stages add up
// to that.
import ./amount { Amount }
import ./emitting { only_tops_up }
import ./grid { Grid }
import ./keys { Frame }
import ./reach { may_fill, starts_in }
import ./scene { Scene }
import ./source { Source }
import ./space { Space }
import ./stroke { Stroke }
import ./walls { Cells, comes_from_spared, is_at_most, is_walled_off, no_peak_rises }

pub type Layer = density | heat

spec fn Layer.level(self, stroke: Stroke) -> Amount {
  match self {
    :density => stroke.density
    :heat => stroke.heat
  }
}

// Whether a source is on, has more than `most` to give, and both covers and starts in a room.
spec fn feeds(
  source: Source,
  space: Space,
  frame: Frame,
  layer: Layer,
  room: Cells,
  most: Amount,
) -> Bool {
  stroke = source.stroke(frame)
  source.is_on(frame)
    and layer.level(stroke) > most
    and starts_in(stroke, space, room)
    and any (x, y) in room { stroke.covers(x, y) }
}

// Whether each room that's walled off, and that no source feeds, has no higher a peak than it had
// before. So a clear room stays clear, whatever is outside it.
pub spec fn no_unfed_peak_rises(
  space: Space,
  sources: [Source],
  frame: Frame,
  layer: Layer,
  before: Grid<Amount>,
  after: Grid<Amount>,
) -> Bool {
  every room: Cells, most: Amount {
    is_unfed = every source in sources { not feeds(source, space, frame, layer, room, most) }
    if is_walled_off(room, space) and is_unfed and is_at_most(before, room, most) {
      is_at_most(after, room, most)
    }
  }
}

// The same, when obstacles have moved. Of a room's cells, those that nothing passed over were in
// `earlier`, which was walled off then. The room's peak is no higher than that one's was.
spec fn no_unfed_peak_rises_in_a_move(
  earlier_space: Space,
  space: Space,
  spared: Space,
  sources: [Source],
  frame: Frame,
  layer: Layer,
  before: Grid<Amount>,
  after: Grid<Amount>,
) -> Bool {
  every earlier: Cells, room: Cells, most: Amount {
    is_unfed = every source in sources { not feeds(source, space, frame, layer, room, most) }
    is_left_of_it = every (x, y) in room { earlier.has((x, y)) or not spared.is_fluid(x, y) }
    if is_walled_off(earlier, earlier_space) and is_at_most(before, earlier, most) {
      if is_walled_off(room, space) and is_left_of_it and is_unfed { is_at_most(after, room, most) }
    }
  }
}

// The step relies on this for each source, without naming it.
pub proof fn topping_up_raises_no_unfed_peak(
  space: Space,
  sources: [Source],
  frame: Frame,
  index: Int,
  layer: Layer,
  level: Amount,
  first: Grid<Amount>,
  before: Grid<Amount>,
  after: Grid<Amount>,
) {
  require 0 <= index < sources.size, sources[index].is_on(frame)
  require level == layer.level(sources[index].stroke(frame))
  require only_tops_up(sources[index].stroke(frame), space, level, before, after)
  require no_unfed_peak_rises(space, sources, frame, layer, first, before)

  about no_unfed_peak_rises(space, sources, frame, layer, first, before),
    only_tops_up(sources[index].stroke(frame), space, level, before, after)
  claim no_unfed_peak_rises(space, sources, frame, layer, first, after)

  prove every room: Cells, most: Amount {
    if not feeds(sources[index], space, frame, layer, room, most)
        and is_walled_off(room, space)
        and is_at_most(before, room, most) {
      is_at_most(after, room, most)
    }
  } by {
    prove every (x, y) in room { after.contains(x, y) and after.at(x, y) <= most } by {
      // A source that may fill this cell starts in the room, and so it has no more than `most`.
      prove if may_fill(sources[index].stroke(frame), space, x, y) { level <= most }
    }
  }
}

// Whether no unfed peak rose in a step, in which the obstacles went from `earlier_space` to
// `space`.
pub spec fn is_leakproof(
  scene: Scene,
  earlier_space: Space,
  space: Space,
  frame: Frame,
  layer: Layer,
  before: Grid<Amount>,
  after: Grid<Amount>,
) -> Bool {
  if not scene.changes_space(frame) {
    return no_unfed_peak_rises(space, scene.sources, frame, layer, before, after)
  }

  spared = scene.spared(space, frame)
  no_unfed_peak_rises_in_a_move(
    earlier_space, space, spared, scene.sources, frame, layer, before, after,
  )
}

// Drifting, refilling and the sources each keep to the walls, so together they do.
pub proof fn stages_make_a_leakproof_step(
  scene: Scene,
  earlier_space: Space,
  space: Space,
  frame: Frame,
  layer: Layer,
  before: Grid<Amount>,
  drifted: Grid<Amount>,
  refilled: Grid<Amount>,
  after: Grid<Amount>,
) {
  require no_peak_rises(earlier_space, before, drifted)
  require if scene.changes_space(frame) {
    comes_from_spared(space, scene.spared(space, frame), drifted, refilled)
  } else {
    identical(space, earlier_space) and identical(refilled, drifted)
  }

  require no_unfed_peak_rises(space, scene.sources, frame, layer, refilled, after)

  claim is_leakproof(scene, earlier_space, space, frame, layer, before, after)
}
