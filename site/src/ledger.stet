// A glowworm's energy as the card lists it: where it came from, and where it is now.
import ./body { Body, midge_energy }
import ./glowworm { Glowworm, Stage }

// `dot` is the class that gives it the same color as its part of the card's bar.
pub table Entry | words: Str      | dot: Literal {
  yolk          | "to begin with" | "undotted"
  meals         | "from meals"    | "undotted"
  reserve       | "in reserve"    | "undotted"
  growth        | "in growth"     | "undotted"
  light         | "on light"      | "lit"
  silk          | "on silk"       | "pale"
  crawling      | "on crawling"   | "moss"
  spilled       | "spilled"       | "undotted"
  lost          | "lost"          | "undotted"
  passed_on     | "passed on"     | "undotted"
}

pub const came_in: List<Entry> = [:yolk, :meals]
const in_life: List<Entry> = [:reserve, :growth, :light, :silk, :crawling, :spilled]

pub fn went_to(stage: Stage) -> List<Entry> {
  match stage {
    :starved => in_life + [:lost]
    :bred => in_life + [:passed_on]
    else => in_life
  }
}

pub fn amount(body: Body, entry: Entry) -> Int {
  match entry {
    :yolk => body.yolk
    :meals => body.meals * midge_energy
    :reserve => body.reserve
    :growth => body.growth
    :light => body.spent.light
    :silk => body.spent.silk
    :crawling => body.spent.crawling
    :spilled => body.spent.spilled
    :lost => body.spent.lost
    :passed_on => body.spent.passed_on
  }
}

pub fn total(body: Body, entries: [Entry]) -> Int { entries.sum(entry => amount(body, entry)) }

pub proof fn adds_up(worm: Glowworm) {
  claim total(worm.body, came_in) == total(worm.body, went_to(worm.stage()))
}
