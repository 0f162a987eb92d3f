// The state of the smoke, and the step from one frame to the next.
import ./advection
import ./amount { Amount, saturate, scaled }
import ./flow { Flow }
import ./forces
import ./grid { Grid }
import ./keys { Frame }
import ./leakproof { is_leakproof, no_unfed_peak_rises, stages_make_a_leakproof_step }
import ./projection { Report, Tolerance, is_below }
import ./pushing { stops_at_still_walls }
import ./scene { Scene }
import ./space { Room, Space }
import ./spreading
import ./wake
import ./walls { is_nowhere_more, is_out_of_solids, no_peak_rises_over_both }

pub type Simulation {
  scene: Scene,
  pub readonly space: Space,
  rooms: List<Room>,
  pub readonly frame: Size,  // how many steps have been taken
  pub readonly flow: Flow,
  pub readonly density: Grid<Amount>,
  pub readonly heat: Grid<Amount>,
}
  // An obstacle holds no smoke or heat.
  claim is_out_of_solids(@density, @space) and is_out_of_solids(@heat, @space)

pub fn Simulation.new(take scene: Scene) -> Simulation uses nothing {
  claim identical(result.scene, scene) and result.frame == 0
  claim result.flow.stops_at_walls(result.space)
  claim every amount in result.density.values + result.heat.values { amount == 0.0 }

  space = scene.space(1)
  clear = Grid.filled<Amount>(space.width(), space.height(), 0.0)
  Simulation {
    scene,
    rooms: space.rooms(),
    frame: 0,
    flow: Flow.still(space),
    space,
    density: clear,
    heat: clear,
  }
}

pub fn Simulation.step(edit self) -> Report uses nothing {
  // Density is never negative after any step.
  claim every amount in @density.values { amount >= 0.0 }

  // The report is true of the flow that the step keeps, by the scene's own tolerance and limit.
  claim result.is_converged == is_below(@flow, @space, @scene.solver.tolerance)
  claim every limit: Tolerance {
    (result.worst_divergence < limit) == is_below(@flow, @space, limit)
  }

  claim 0 <= result.iterations <= @scene.solver.max_iterations
  claim identical(@scene, old @scene) and @frame == old @frame + 1
  claim @scene.changes_space(@frame) or @space == old @space

  // The air stops at each wall that doesn't move.
  claim @scene.pushes_air(@frame) or @flow.stops_at_walls(@space)
  claim stops_at_still_walls(@flow, @space, @scene.velocities(@frame))

  // No smoke or heat gets through an obstacle.
  claim is_leakproof(@scene, old @space, @space, @frame, :density, old @density, @density)
  claim is_leakproof(@scene, old @space, @space, @frame, :heat, old @heat, @heat)

  seconds = 1.0 / @scene.fps
  @frame += 1
  @density = advection.carry(@space, @rooms, @flow, @density, seconds)
  @heat = advection.carry(@space, @rooms, @flow, @heat, seconds)
  @flow = advection.carry_flow(@space, @flow, seconds)
  decay(edit @density, @scene.air.fading * seconds)
  decay(edit @heat, @scene.air.cooling * seconds)
  spec decayed = (@density, @heat)
  share = saturate(@scene.air.spread / @scene.fps)
  spreading.spread(edit @density, @space, share)
  spreading.spread(edit @heat, @space, share)
  spec carried = (@density, @heat)
  proof no_peak_rises_over_both(@space, old @density, decayed.0, carried.0)
  proof no_peak_rises_over_both(@space, old @heat, decayed.1, carried.1)
  if @scene.changes_space(@frame) {
    @space = @scene.space(@frame)
    @rooms = @space.rooms()
    spared = @scene.spared(@space, @frame)
    wake.refill(edit @density, @space, spared)
    wake.refill(edit @heat, @space, spared)
    wake.calm(edit @flow, @space, spared)
  }

  spec refilled = (@density, @heat)
  add_sources(@scene, @space, @frame, edit @density, edit @heat, edit @flow)

  // Carrying, spreading, refilling and the sources each keep to the walls, so together they do.
  proof stages_make_a_leakproof_step(
    @scene,
    old @space,
    @space,
    @frame,
    :density,
    old @density,
    carried.0,
    refilled.0,
    @density,
  )
  proof stages_make_a_leakproof_step(
    @scene,
    old @space,
    @space,
    @frame,
    :heat,
    old @heat,
    carried.1,
    refilled.1,
    @heat,
  )
  forces.add_swirl(edit @flow, @space, @scene.air.swirl, seconds)
  forces.add_buoyancy(edit @flow, @space, @density, @heat, @scene.air, seconds)
  add_pushes(@scene, @space, @rooms, @frame, edit @flow)
  projection.project(edit @flow, @space, @rooms, @scene.solver)
}

fn add_sources(
  scene: Scene,
  space: Space,
  frame: Frame,
  edit density: Grid<Amount>,
  edit heat: Grid<Amount>,
  edit flow: Flow,
) {
  proved require flow.stops_at_walls(space)
  proved require is_out_of_solids(density, space) and is_out_of_solids(heat, space)

  claim flow.stops_at_walls(space)
  claim is_out_of_solids(density, space) and is_out_of_solids(heat, space)
  claim no_unfed_peak_rises(space, scene.sources, frame, :density, old density, density)
  claim no_unfed_peak_rises(space, scene.sources, frame, :heat, old heat, heat)

  seconds = 1.0 / scene.fps
  for index, source in scene.sources {
    invariant flow.stops_at_walls(space)
    invariant is_out_of_solids(density, space) and is_out_of_solids(heat, space)
    invariant no_unfed_peak_rises(space, scene.sources, frame, :density, old density, density)
    invariant no_unfed_peak_rises(space, scene.sources, frame, :heat, old heat, heat)

    if not source.is_on(frame) { continue }
    seed = scene.seed *% seed_spacing +% u64(index)
    stroke = source.stroke(frame)
    stroke.emit(space, edit density, edit heat, F64(frame) * seconds, seed)
    stroke.blow(space, edit flow)
  }
}

fn add_pushes(scene: Scene, space: Space, rooms: [Room], frame: Frame, edit flow: Flow) {
  proved require flow.stops_at_walls(space)

  claim scene.pushes_air(frame) or flow.stops_at_walls(space)
  claim stops_at_still_walls(flow, space, scene.velocities(frame))

  if not scene.pushes_air(frame) { return }
  velocities = scene.velocities(frame)
  for room in rooms { pushing.push_air(edit flow, space, room, velocities) }
}

// Each source has its own seed, and neighboring seeds of the scene don't share any.
const seed_spacing: u64 = 0x9e37_79b9_7f4a_7c15

fn decay(edit amounts: Grid<Amount>, exponent: F64) {
  claim is_nowhere_more(amounts, old amounts)

  kept = saturate((-exponent).exp())
  for edit amount in amounts.values { amount = scaled(amount, kept) }
}
