// The state of the smoke, and the step from one frame to the next.
import ./advection
import ./amount { Amount, saturate, scaled }
import ./emitting
import ./flow { Flow }
import ./forces
import ./grid { Grid }
import ./leakproof { Layer, is_leakproof, no_unfed_peak_rises, stages_make_a_leakproof_step }
import ./projection { Report, Tolerance, is_below }
import ./pushing { stops_at_still_walls }
import ./scene { Scene }
import ./space { Room, Space }
import ./spreading
import ./wake
import ./walls {
  comes_from_spared, is_nowhere_more, is_out_of_solids, no_peak_rises, no_peak_rises_over_both,
}

pub type Simulation {
  scene: Scene,
  pub readonly space: Space,
  rooms: List<Room>,
  pub readonly frame: Size,  // how many steps have been taken
  pub readonly flow: Flow,
  pub readonly density: Grid<Amount>,
  pub readonly heat: Grid<Amount>,
}
  // An obstacle holds no smoke or heat.
  claim is_out_of_solids(@density, @space) and is_out_of_solids(@heat, @space)

pub fn Simulation.new(take scene: Scene) -> Simulation uses nothing {
  claim identical(result.scene, scene) and result.frame == 0
  claim result.flow.stops_at_walls(result.space)
  claim every amount in result.density.values + result.heat.values { amount == 0.0 }

  space = scene.space(1)
  clear = Grid.filled<Amount>(space.width(), space.height(), 0.0)
  Simulation {
    scene,
    rooms: space.rooms(),
    frame: 0,
    flow: Flow.still(space),
    space,
    density: clear,
    heat: clear,
  }
}

pub fn Simulation.step(edit self) -> Report uses nothing {
  // Density is never negative after any step.
  claim every amount in @density.values { amount >= 0.0 }

  // The report is true of the flow that the step keeps, by the scene's own tolerance and limit.
  claim result.is_converged == is_below(@flow, @space, @scene.solver.tolerance)
  claim every limit: Tolerance {
    (result.worst_divergence < limit) == is_below(@flow, @space, limit)
  }

  claim 0 <= result.iterations <= @scene.solver.max_iterations
  claim identical(@scene, old @scene) and @frame == old @frame + 1
  claim @scene.changes_space(@frame) or @space == old @space

  // The air stops at each wall that doesn't move.
  claim @scene.pushes_air(@frame) or @flow.stops_at_walls(@space)
  claim stops_at_still_walls(@flow, @space, @scene.velocities(@frame))

  // No smoke or heat gets through an obstacle.
  claim every layer: Layer { @is_leakproof_since(old self, layer) }

  @frame += 1
  @advect_decay_and_spread()
  spec drifted = self
  @move_obstacles()
  spec moved = self
  @emit()
  @add_forces()
  report = projection.project(edit @flow, @space, @rooms, @scene.solver)

  // One proof serves for both the smoke and the heat.
  prove every layer: Layer { @is_leakproof_since(old self, layer) } by {
    stages_make_a_leakproof_step(
      @scene,
      old @space,
      @space,
      @frame,
      layer,
      (old self).amounts(layer),
      drifted.amounts(layer),
      moved.amounts(layer),
      @amounts(layer),
    )
  }

  report
}

spec fn Simulation.amounts(self, layer: Layer) -> Grid<Amount> {
  match layer {
    :density => @density
    :heat => @heat
  }
}

spec fn Simulation.is_leakproof_since(self, start: Simulation, layer: Layer) -> Bool {
  is_leakproof(@scene, start.space, @space, @frame, layer, start.amounts(layer), @amounts(layer))
}

fn Simulation.advect_decay_and_spread(edit self) {
  claim @flow.stops_at_walls(@space)
  claim no_peak_rises(@space, old @density, @density) and no_peak_rises(@space, old @heat, @heat)

  // The air goes last, since it's the old flow that carries the other two.
  @density = @drifted(@density, @scene.air.fading)
  @heat = @drifted(@heat, @scene.air.cooling)
  @flow = advection.carry_flow(@space, @flow, @scene.step_seconds())
}

// The smoke or the heat, after it has been carried, has decayed and has spread for one step.
fn Simulation.drifted(self, before: Grid<Amount>, decay_rate: Amount) -> Grid<Amount> {
  require before.width == @space.width(), before.height == @space.height()

  claim is_out_of_solids(result, @space)
  claim no_peak_rises(@space, before, result)

  var amounts = advection.carry(@space, @rooms, @flow, before, @scene.step_seconds())
  decay(edit amounts, decay_rate * @scene.step_seconds())
  spec decayed = amounts
  spreading.spread(edit amounts, @space, saturate(@scene.air.spread / @scene.fps))
  proof no_peak_rises_over_both(@space, before, decayed, amounts)
  amounts
}

fn decay(edit amounts: Grid<Amount>, exponent: F64) {
  claim is_nowhere_more(amounts, old amounts)

  kept = saturate((-exponent).exp())
  for edit amount in amounts.values { amount = scaled(amount, kept) }
}

fn Simulation.move_obstacles(edit self) {
  proved require @frame >= 1 and @flow.stops_at_walls(@space)

  claim @flow.stops_at_walls(@space)
  claim @scene.changes_space(@frame) or identical(self, old self)
  claim if @scene.changes_space(@frame) {
    spared = @scene.spared(@space, @frame)
    comes_from_spared(@space, spared, old @density, @density)
      and comes_from_spared(@space, spared, old @heat, @heat)
  }

  if not @scene.changes_space(@frame) { return }
  @space = @scene.space(@frame)
  @rooms = @space.rooms()
  spared = @scene.spared(@space, @frame)
  wake.refill(edit @density, @space, spared)
  wake.refill(edit @heat, @space, spared)
  wake.calm(edit @flow, @space, spared)
}

// Each source has its own seed, and neighboring seeds of the scene don't share any.
const seed_spacing: u64 = 0x9e37_79b9_7f4a_7c15

fn Simulation.emit(edit self) {
  proved require @frame >= 1 and @flow.stops_at_walls(@space)

  claim @flow.stops_at_walls(@space)
  claim no_unfed_peak_rises(@space, @scene.sources, @frame, :density, old @density, @density)
  claim no_unfed_peak_rises(@space, @scene.sources, @frame, :heat, old @heat, @heat)

  elapsed = F64(@frame) * @scene.step_seconds()
  for index, source in @scene.sources {
    invariant @flow.stops_at_walls(@space)
    invariant is_out_of_solids(@density, @space) and is_out_of_solids(@heat, @space)
    invariant no_unfed_peak_rises(@space, @scene.sources, @frame, :density, old @density, @density)
    invariant no_unfed_peak_rises(@space, @scene.sources, @frame, :heat, old @heat, @heat)

    if not source.is_on(@frame) { continue }
    seed = @scene.seed *% seed_spacing +% u64(index)
    stroke = source.stroke(@frame)
    emitting.emit(stroke, @space, edit @density, edit @heat, elapsed, seed)
    emitting.blow(stroke, @space, edit @flow)
  }
}

// The obstacles go last, since they set the air's speed whatever else has acted on it.
fn Simulation.add_forces(edit self) {
  proved require @frame >= 1 and @flow.stops_at_walls(@space)

  claim @scene.pushes_air(@frame) or @flow.stops_at_walls(@space)
  claim stops_at_still_walls(@flow, @space, @scene.velocities(@frame))

  forces.add_swirl(edit @flow, @space, @scene.air.swirl, @scene.step_seconds())
  forces.add_buoyancy(edit @flow, @space, @density, @heat, @scene.air, @scene.step_seconds())
  if not @scene.pushes_air(@frame) { return }
  velocities = @scene.velocities(@frame)
  for room in @rooms { pushing.push_air(edit @flow, @space, room, velocities) }
}
