// How a source puts smoke, heat and wind into the cells that it reaches.
import vectors { vec2 }
import ./amount { Amount, saturate, scaled }
import ./flicker { flicker }
import ./flow { Flow }
import ./grid { Grid, mix }
import ./reach { may_fill, reach_of, starts_in }
import ./space { Space }
import ./stroke { Stroke, center_of }
import ./walls { Cells, is_out_of_solids, is_walled_off }

// Whether each cell that has more than before is one that the source may fill, and has at most
// `level`.
pub spec fn only_tops_up(
  stroke: Stroke,
  space: Space,
  level: Amount,
  before: Grid<Amount>,
  after: Grid<Amount>,
) -> Bool {
  after.width == before.width and after.height == before.height and every y in 0..after.height {
    every x in 0..after.width {
      after.at(x, y) <= before.at(x, y)
        or (may_fill(stroke, space, x, y) and after.at(x, y) <= level)
    }
  }
}

// Raises each cell that the source reaches to its level. A cell that already has more keeps it.
// `elapsed` is the time since the take began, in seconds.
pub fn emit(
  stroke: Stroke,
  space: Space,
  edit density: Grid<Amount>,
  edit heat: Grid<Amount>,
  elapsed: F64,
  seed: u64,
) {
  proved require is_out_of_solids(density, space) and is_out_of_solids(heat, space)

  claim is_out_of_solids(density, space) and is_out_of_solids(heat, space)
  claim only_tops_up(stroke, space, stroke.density, old density, density)
    and only_tops_up(stroke, space, stroke.heat, old heat, heat)

  reach = reach_of(stroke, space) else return
  stroke.each_place(space.width(), space.height(), (x, y) => {
    invariant only_tops_up(stroke, space, stroke.density, old density, density)
      and only_tops_up(stroke, space, stroke.heat, old heat, heat)

    if not reach.has(x, y) { return }
    center = center_of(x, y)
    share = saturate(stroke.strength(center) * flicker(stroke, center, elapsed, seed))
    density.set(x, y, max(density.at(x, y), scaled(stroke.density, share)))
    heat.set(x, y, max(heat.at(x, y), scaled(stroke.heat, share)))
  })
}

// Whether the air is as it was at each face of every room but the one that the source starts in.
spec fn only_blows_own_room(stroke: Stroke, space: Space, before: Flow, after: Flow) -> Bool {
  before.fits(space) and after.fits(space) and every room: Cells {
    if is_walled_off(room, space) and not starts_in(stroke, space, room) {
      every (x, y) in room {
        identical(after.speeds_around(x, y), before.speeds_around(x, y))
      }
    }
  }
}

// Brings the air to the source's velocity, if it has one, at each face of the cells it reaches.
pub fn blow(stroke: Stroke, space: Space, edit flow: Flow) {
  proved require flow.stops_at_walls(space)

  claim flow.stops_at_walls(space)
  claim only_blows_own_room(stroke, space, old flow, flow)

  (right, down) = stroke.velocity else return
  reach = reach_of(stroke, space) else return
  stroke.each_place(flow.right.width, flow.right.height, (x, y) => {
    invariant flow.stops_at_walls(space)
    invariant only_blows_own_room(stroke, space, old flow, flow)

    if not space.is_left_face_open(x, y) { return }
    if not reach.has(x - 1, y) and not reach.has(x, y) { return }
    strength = stroke.strength(vec2(F64(x), F64(y) + 0.5))
    flow.right.set(x, y, mix(flow.right.at(x, y), right, strength))
  })

  stroke.each_place(flow.down.width, flow.down.height, (x, y) => {
    invariant flow.stops_at_walls(space)
    invariant only_blows_own_room(stroke, space, old flow, flow)

    if not space.is_top_face_open(x, y) { return }
    if not reach.has(x, y - 1) and not reach.has(x, y) { return }
    strength = stroke.strength(vec2(F64(x) + 0.5, F64(y)))
    flow.down.set(x, y, mix(flow.down.at(x, y), down, strength))
  })
}
