// The figures that the page shows for the whole cave.
import ./world { World }

pub data Census { shining: Int, dark: Int, midges: Int, tangles: Int }

pub fn Census.new(world: World) -> Census {
  larvae = world.colony.living.filter(id => world.colony.worms[id].stage == :larva)
  Census {
    shining: larvae.count(id => world.colony.worms[id].body.lamp > 0),
    dark: larvae.count(id => world.colony.worms[id].body.lamp == 0),
    midges: world.colony.flying.size,
    tangles: world.tangles.knots.size,
  }
}
