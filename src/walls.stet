// What it means for smoke or heat to keep out of obstacles. Only claims use these.
import ./amount { Amount }
import ./grid { Grid }
import ./keys { Frame }
import ./scene { Scene }
import ./source { Source, Stroke }
import ./space { Space }

// Whether there's an amount for each cell of the space, and the solid ones have none.
pub spec fn is_out_of_solids(amounts: Grid<Amount>, space: Space) -> Bool {
  amounts.width == space.width()
    and amounts.height == space.height()
    and every y in 0..space.height() {
      every x in 0..space.width() { not space.solid.at(x, y) or amounts.at(x, y) == 0.0 }
    }
}

// Each is an (x, y).
pub type Cells = Set<(Int, Int)>

// Whether no fluid cell outside the room shares a face with it. A side of the grid may be open.
pub spec fn is_walled_off(room: Cells, space: Space) -> Bool {
  every (x, y) in room {
    space.is_fluid(x, y)
      and (room.has((x - 1, y)) or not space.is_fluid(x - 1, y))
      and (room.has((x + 1, y)) or not space.is_fluid(x + 1, y))
      and (room.has((x, y - 1)) or not space.is_fluid(x, y - 1))
      and (room.has((x, y + 1)) or not space.is_fluid(x, y + 1))
  }
}

// Whether no cell of the room has more than `most`. With a `most` of 0, the room is clear.
pub spec fn is_at_most(amounts: Grid<Amount>, room: Cells, most: Amount) -> Bool {
  every (x, y) in room { amounts.contains(x, y) and amounts.at(x, y) <= most }
}

// Whether no room that's walled off has more in any cell than its fullest one had before.
pub spec fn no_room_gains(space: Space, before: Grid<Amount>, after: Grid<Amount>) -> Bool {
  every room: Cells, most: Amount {
    if is_walled_off(room, space) and is_at_most(before, room, most) {
      is_at_most(after, room, most)
    }
  }
}

// If no room gains in either of two stages, none gains in both.
pub proof fn neither_gains(
  space: Space,
  before: Grid<Amount>,
  between: Grid<Amount>,
  after: Grid<Amount>,
) {
  require no_room_gains(space, before, between), no_room_gains(space, between, after)

  claim no_room_gains(space, before, after)
}

// Like `is_at_most`, for just the cells that nothing passed over, which are fluid in `spared`.
spec fn is_spared_at_most(amounts: Grid<Amount>, room: Cells, spared: Space, most: Amount) -> Bool {
  every (x, y) in room {
    not spared.is_fluid(x, y) or (amounts.contains(x, y) and amounts.at(x, y) <= most)
  }
}

// Like `no_room_gains`, but what was in the cells that were passed over doesn't count.
pub spec fn comes_from_spared(
  space: Space,
  spared: Space,
  before: Grid<Amount>,
  after: Grid<Amount>,
) -> Bool {
  every room: Cells, most: Amount {
    if is_walled_off(room, space) and is_spared_at_most(before, room, spared, most) {
      is_at_most(after, room, most)
    }
  }
}

pub type Layer = density | heat

spec fn Layer.level(self, stroke: Stroke) -> Amount {
  match self {
    :density => stroke.density
    :heat => stroke.heat
  }
}

// Whether a source is on, has more than `most` to give, and both covers and starts in a room.
spec fn feeds(
  source: Source,
  space: Space,
  frame: Frame,
  layer: Layer,
  room: Cells,
  most: Amount,
) -> Bool {
  stroke = source.stroke(frame)
  source.is_on(frame)
    and layer.level(stroke) > most
    and stroke.starts_in(space, room)
    and any (x, y) in room { stroke.covers(x, y) }
}

// Whether each room that's walled off, and that no source feeds, has no more in any cell than its
// fullest one had before. So a clear room stays clear, whatever is outside it.
pub spec fn walls_hold(
  space: Space,
  sources: [Source],
  frame: Frame,
  layer: Layer,
  before: Grid<Amount>,
  after: Grid<Amount>,
) -> Bool {
  every room: Cells, most: Amount {
    is_unfed = every source in sources { not feeds(source, space, frame, layer, room, most) }
    if is_walled_off(room, space) and is_unfed and is_at_most(before, room, most) {
      is_at_most(after, room, most)
    }
  }
}

// The same, when obstacles have moved. Of a room's cells, those that nothing passed over were in
// `earlier`, which was walled off then. The room has no more in any cell than the fullest of that
// had.
spec fn moving_walls_hold(
  earlier_space: Space,
  space: Space,
  spared: Space,
  sources: [Source],
  frame: Frame,
  layer: Layer,
  before: Grid<Amount>,
  after: Grid<Amount>,
) -> Bool {
  every earlier: Cells, room: Cells, most: Amount {
    is_unfed = every source in sources { not feeds(source, space, frame, layer, room, most) }
    is_left_of_it = every (x, y) in room { earlier.has((x, y)) or not spared.is_fluid(x, y) }
    if is_walled_off(earlier, earlier_space) and is_at_most(before, earlier, most) {
      if is_walled_off(room, space) and is_left_of_it and is_unfed { is_at_most(after, room, most) }
    }
  }
}

// The step relies on this for each source, without naming it.
pub proof fn topping_up_keeps_walls(
  space: Space,
  sources: [Source],
  frame: Frame,
  index: Int,
  layer: Layer,
  level: Amount,
  first: Grid<Amount>,
  before: Grid<Amount>,
  after: Grid<Amount>,
) {
  require 0 <= index < sources.size, sources[index].is_on(frame)
  require level == layer.level(sources[index].stroke(frame))
  require sources[index].stroke(frame).only_tops_up(space, level, before, after)
  require walls_hold(space, sources, frame, layer, first, before)

  about walls_hold(space, sources, frame, layer, first, before),
    sources[index].stroke(frame).only_tops_up(space, level, before, after)
  claim walls_hold(space, sources, frame, layer, first, after)

  prove every room: Cells, most: Amount {
    if not feeds(sources[index], space, frame, layer, room, most)
        and is_walled_off(room, space)
        and is_at_most(before, room, most) {
      is_at_most(after, room, most)
    }
  } by {
    prove every (x, y) in room { after.contains(x, y) and after.at(x, y) <= most } by {
      prove before.contains(x, y) and before.at(x, y) <= most and room.has((x, y))

      // A source that may fill this cell starts in the room, and so it has no more than `most`.
      prove if sources[index].stroke(frame).may_fill(space, x, y) { level <= most }
    }
  }
}

// Whether the walls held through a step, from `earlier_space` to `space`.
pub spec fn step_holds(
  scene: Scene,
  earlier_space: Space,
  space: Space,
  frame: Frame,
  layer: Layer,
  before: Grid<Amount>,
  after: Grid<Amount>,
) -> Bool {
  if not scene.changes_space(frame) {
    return walls_hold(space, scene.sources, frame, layer, before, after)
  }

  spared = scene.spared(space, frame)
  moving_walls_hold(earlier_space, space, spared, scene.sources, frame, layer, before, after)
}

pub proof fn step_keeps_walls(
  scene: Scene,
  earlier_space: Space,
  space: Space,
  frame: Frame,
  layer: Layer,
  before: Grid<Amount>,
  carried: Grid<Amount>,
  refilled: Grid<Amount>,
  after: Grid<Amount>,
) {
  require no_room_gains(earlier_space, before, carried)
  require if scene.changes_space(frame) {
    comes_from_spared(space, scene.spared(space, frame), carried, refilled)
  } else {
    identical(space, earlier_space) and identical(refilled, carried)
  }

  require walls_hold(space, scene.sources, frame, layer, refilled, after)

  claim step_holds(scene, earlier_space, space, frame, layer, before, after)
}
