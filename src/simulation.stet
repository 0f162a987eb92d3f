// The state of the smoke, and the step from one frame to the next.
import ./advection
import ./amount { Amount, saturate, scaled }
import ./flow { Flow }
import ./forces
import ./grid { Grid }
import ./projection { Report, Tolerance, is_below }
import ./pushing
import ./scene { Scene }
import ./space { Room, Space }
import ./wake
import ./walls { is_out_of_solids, walls_hold }

pub type Simulation {
  scene: Scene,
  pub readonly space: Space,
  rooms: List<Room>,
  pub readonly frame: Size,  // how many steps have been taken
  flow: Flow,
  pub readonly density: Grid<Amount>,
  pub readonly heat: Grid<Amount>,
}
  // No air crosses a wall, and an obstacle holds no smoke or heat.
  claim @flow.stops_at_walls(@space)
  claim is_out_of_solids(@density, @space) and is_out_of_solids(@heat, @space)

pub fn Simulation.new(take scene: Scene) -> Simulation uses nothing {
  claim identical(result.scene, scene) and result.frame == 0
  claim every amount in result.density.values + result.heat.values { amount == 0.0 }

  space = scene.space(1)
  clear = Grid.filled<Amount>(space.width(), space.height(), 0.0)
  Simulation {
    scene,
    rooms: space.rooms(),
    frame: 0,
    flow: Flow.still(space),
    space,
    density: clear,
    heat: clear,
  }
}

pub fn Simulation.step(edit self) -> Report uses nothing {
  // Density is never negative after any step.
  claim every amount in @density.values { amount >= 0.0 }

  // The report is true of the flow that the step keeps, by the scene's own tolerance and limit.
  claim result.is_converged == is_below(@flow, @space, @scene.solver.tolerance)
  claim every limit: Tolerance {
    (result.worst_divergence < limit) == is_below(@flow, @space, limit)
  }

  claim 0 <= result.iterations <= @scene.solver.max_iterations
  claim identical(@scene, old @scene) and @frame == old @frame + 1
  claim @scene.changes_space(@frame) or @space == old @space

  // No smoke or heat gets through an obstacle.
  claim walls_hold(@space, @scene.sources, @frame, :density, old @density, @density)
  claim walls_hold(@space, @scene.sources, @frame, :heat, old @heat, @heat)

  seconds = 1.0 / @scene.fps
  @frame += 1
  @density = advection.carry(@space, @flow, @density, seconds)
  @heat = advection.carry(@space, @flow, @heat, seconds)
  @flow = advection.carry_flow(@space, @flow, seconds)
  decay(edit @density, @scene.air.fading * seconds)
  decay(edit @heat, @scene.air.cooling * seconds)
  if @scene.changes_space(@frame) {
    spared = @scene.spared(@frame)
    @space = @scene.space(@frame)
    @rooms = @space.rooms()
    wake.refill(edit @density, @space, spared)
    wake.refill(edit @heat, @space, spared)
    wake.calm(edit @flow, spared)
  }

  for index, source in @scene.sources {
    invariant @flow.stops_at_walls(@space)
    invariant is_out_of_solids(@density, @space) and is_out_of_solids(@heat, @space)
    invariant walls_hold(@space, @scene.sources, @frame, :density, old @density, @density)
    invariant walls_hold(@space, @scene.sources, @frame, :heat, old @heat, @heat)

    if not source.is_on(@frame) { continue }
    seed = @scene.seed *% seed_spacing +% u64(index)
    stroke = source.stroke(@frame)
    stroke.emit(@space, edit @density, edit @heat, F64(@frame) * seconds, seed)
    stroke.blow(@space, edit @flow)
  }

  forces.add_swirl(edit @flow, @space, @scene.air.swirl, seconds)
  forces.add_buoyancy(edit @flow, @space, @density, @heat, @scene.air, seconds)
  if @scene.pushes_air(@frame) {
    velocities = @scene.velocities(@frame)
    for room in @rooms { pushing.push_air(edit @flow, room, velocities) }
  }

  projection.project(edit @flow, @space, @rooms, @scene.solver)
}

// Each source has its own seed, and neighboring seeds of the scene don't share any.
const seed_spacing: u64 = 0x9e37_79b9_7f4a_7c15

fn decay(edit amounts: Grid<Amount>, exponent: F64) {
  claim amounts.width == old amounts.width and amounts.height == old amounts.height
  claim every at, amount in amounts.values { amount <= (old amounts).values[at] }

  kept = saturate((-exponent).exp())
  for edit amount in amounts.values { amount = scaled(amount, kept) }
}
