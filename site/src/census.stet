// The figures that the page shows for the whole cave.
import ./world { World }

pub data Census { shining: Int, dark: Int, midges: Int, tangles: Int }

pub fn Census.new(world: World) -> Census {
  worms = world.colony.worms
  Census {
    shining: worms.count(worm => worm.body.lamp > 0),
    dark: worms.count(worm => worm.body.lamp == 0),
    midges: world.colony.flying.size,
    tangles: world.tangles.knots.size,
  }
}
