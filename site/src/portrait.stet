// One larva's story, for the viewer who's watching it.
import ./instinct { Mood, Nature }
import ./larva { Larva }
import ./world { World }

// `lost` counts the midges that came to its lamp and were taken by a neighbor, and `stolen` those
// that it took in the same way.
pub data Portrait { id: Size, nature: Nature, mood: Mood, body: Larva, lost: Int, stolen: Int }

pub fn Portrait.new(world: World, id: Size) -> Portrait {
  worm = world.colony.worms[id]
  Portrait {
    id,
    nature: worm.memory.nature,
    mood: worm.mood(),
    body: worm.body,
    lost: world.swarm.lost_by.get(id) else 0,
    stolen: world.swarm.stolen_by.get(id) else 0,
  }
}

pub table habit(nature: Nature) -> Str {
  :beacon => "A beacon, which shines harder when it's hungry."
  :weaver => "A weaver, which spins longer lines when it's hungry."
  :rover  => "A rover, which soon moves on when it's hungry."
}

pub table doing(mood: Mood) -> Str {
  :feasting => "Content after a meal"
  :luring   => "Hungry, and waiting"
  :spinning => "Hungry, and spinning"
  :creeping => "Creeping to a new spot"
  :saving   => "Nearly empty, and saving"
  :dark     => "Dark, until a midge comes"
}
