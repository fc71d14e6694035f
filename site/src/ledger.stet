// A larva's energy as the card lists it: where it came from, and where it is now.
import ./larva { Larva, midge_energy }

// `dot` is the class that gives it the same color as its part of the card's bar.
pub table Entry | words: Str      | dot: Literal {
  yolk          | "to begin with" | "undotted"
  meals         | "from meals"    | "undotted"
  reserve       | "in reserve"    | "undotted"
  growth        | "in growth"     | "undotted"
  light         | "on light"      | "lit"
  silk          | "on silk"       | "pale"
  crawling      | "on crawling"   | "moss"
  spilled       | "spilled"       | "undotted"
}

pub const came_in: List<Entry> = [:yolk, :meals]
pub const went_to: List<Entry> = [:reserve, :growth, :light, :silk, :crawling, :spilled]

pub fn amount(body: Larva, entry: Entry) -> Int {
  match entry {
    :yolk => body.yolk
    :meals => body.meals * midge_energy
    :reserve => body.reserve
    :growth => body.growth
    :light => body.spent.light
    :silk => body.spent.silk
    :crawling => body.spent.crawling
    :spilled => body.spent.spilled
  }
}

pub fn total(body: Larva, entries: [Entry]) -> Int { entries.sum(entry => amount(body, entry)) }

pub proof fn adds_up(body: Larva) { claim total(body, came_in) == total(body, went_to) }
