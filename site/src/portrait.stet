// One glowworm's story, for the viewer who's watching it.
import ./glowworm { Glowworm, Stage }
import ./instinct { Mood, Nature }
import ./world { World }

// `stolen_from` counts the midges that came to its lamp and were taken by a neighbor, and
// `stolen_by` those that it took in the same way.
pub data Portrait { id: Size, worm: Glowworm, stolen_from: Int, stolen_by: Int }

pub fn Portrait.new(world: World, id: Size) -> Portrait {
  Portrait {
    id,
    worm: world.colony.worms[id],
    stolen_from: world.swarm.stolen_from.get(id) else 0,
    stolen_by: world.swarm.stolen_by.get(id) else 0,
  }
}

pub fn Portrait.title(self) -> Text { "{noun(@worm.stage())} {@id + 1}" }

// What it's doing, or how it ended.
pub fn Portrait.news(self) -> Text {
  claim (result == "Fully grown, and waiting for room")
    == (@worm.is_waiting_for_room() and @worm.body.reserve > 0)
  claim if @worm.stage() == :larva and @worm.body.reserve == 0 {
    result == "Dark, until a midge comes"
  }

  match @worm.life {
    :egg(_) => "Waiting to hatch"
    :larva(_, is_waiting_for_room) if is_waiting_for_room and @worm.mood() != :dark =>
      "Fully grown, and waiting for room"
    :larva(_, _) => doing(@worm.mood())
    :pupa(_) => "Hanging in its case"
    :adult(_, _) => "Flying, to lay its eggs"
    :starved => "It starved in the dark"
    :bred(_, first) => "It laid eggs {first + 1}, {first + 2} and {first + 3}, and died"
  }
}

table noun(stage: Stage) -> Str {
  :egg               => "Egg"
  :larva or :starved => "Larva"
  :pupa              => "Pupa"
  :adult or :bred    => "Adult"
}

pub table habit(nature: Nature) -> Str {
  :beacon => "A beacon, which shines harder when it's hungry."
  :weaver => "A weaver, which spins longer lines when it's hungry."
  :rover  => "A rover, which soon moves on when it's hungry."
}

pub table doing(mood: Mood) -> Str {
  :feasting => "Content after a meal"
  :luring   => "Hungry, and waiting"
  :spinning => "Hungry, and spinning"
  :creeping => "Creeping to a new spot"
  :saving   => "Nearly empty, and saving"
  :dark     => "Dark, until a midge comes"
}
