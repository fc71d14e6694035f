// The figures that the page shows for the whole cave.
import ./world { World }

// Only larvae are counted as shining or dark.
pub data Census {
  shining: Int,
  dark: Int,
  pupae: Int,
  adults: Int,
  eggs: Int,
  midges: Int,
  tangles: Int,
}

pub fn Census.new(world: World) -> Census {
  (worms, living) = (world.colony.worms, world.colony.living)
  Census {
    shining: living.count(id => worms[id].stage() == :larva and worms[id].body.lamp > 0),
    dark: living.count(id => worms[id].stage() == :larva and worms[id].body.lamp == 0),
    pupae: living.count(id => worms[id].stage() == :pupa),
    adults: living.count(id => worms[id].stage() == :adult),
    eggs: living.count(id => worms[id].stage() == :egg),
    midges: world.colony.flying.size,
    tangles: world.tangles.knots.size,
  }
}
