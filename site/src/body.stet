// A glowworm's body and its accounts, which it keeps from the egg until after it has died. Light,
// silk and crawling are all paid for from one reserve, which only midges refill. Other modules can
// change a Body only by these methods, so its rules hold whatever they do.
import ./roof { Spot }

pub const capacity = 1000
pub const full_growth = 1000
pub const midge_energy = 260
pub const bead_price = 3
pub const brightest = 12
pub const line_count = 3
pub const shortest_line = 3
pub const longest_line = 26

pub type Energy = Int where 0 <= it <= capacity
pub type Growth = Int where 0 <= it <= full_growth

// A lamp burns this much energy each second.
pub type Brightness = Int where 0 <= it <= brightest

// A line is measured in beads. No line is ever lost altogether,
// so even a dark larva has a chance of a meal.
pub type Beads = Int where shortest_line <= it <= longest_line
pub type LineNumber = Int where 0 <= it < line_count

// Where a glowworm's energy has gone. `spilled` is the part of its meals that it had no room for,
// `lost` is the growth that it had when it starved, and `passed_on` is what its eggs got.
pub data Spending {
  light: Size = 0,
  silk: Size = 0,
  crawling: Size = 0,
  spilled: Size = 0,
  lost: Size = 0,
  passed_on: Size = 0,
}

// `yolk` is the reserve that it began with. `growth` is what its reserve had no room for, and never
// pays for anything. Only a larva has `lines`, and at any other stage they read as stubs.
pub type Body {
  pub readonly spot: Spot,
  pub readonly reserve: Energy,
  pub readonly yolk: Energy,
  pub readonly growth: Growth = 0,
  pub readonly lamp: Brightness = 0,
  pub readonly lines: [Beads; line_count] = [shortest_line; line_count],
  pub readonly meals: Size = 0,
  pub readonly spent: Spending = Spending {},
}
  // No energy appears or vanishes.
  claim @yolk + @meals * midge_energy
    == @reserve
      + @growth
      + @spent.light
      + @spent.silk
      + @spent.crawling
      + @spent.spilled
      + @spent.lost
      + @spent.passed_on
  // It can always pay for the light that it's showing, and so an empty larva is dark.
  claim @lamp <= @reserve
  claim if @reserve == 0 { @lamp == 0 }
  // No silk hangs that wasn't paid for, beyond the stubs that it began with.
  claim (@lines[0] + @lines[1] + @lines[2] - line_count * shortest_line) * bead_price <= @spent.silk

pub fn Body.new(spot: Spot, yolk: Energy) -> Body {
  claim result.spot == spot and result.reserve == yolk and result.yolk == yolk
  claim result.meals == 0 and result.lamp == 0 and result.growth == 0

  Body { spot, reserve: yolk, yolk }
}

// What's left after setting aside the price of this second's light.
pub fn Body.spare(self) -> Int {
  claim result + @lamp == @reserve

  @reserve - @lamp
}

// From one second to the next, it has paid for the light that it showed, for each bead that its
// lines have gained and for the distance that it has moved. It has paid for nothing else, and
// nothing has come in.
pub spec fn has_paid_for_a_second(before: Body, after: Body) -> Bool {
  silk = bead_price * beads_gained(before, after)
  fare = before.spot.distance_to(after.spot)
  after.reserve == before.reserve - before.lamp - silk - fare
    and after.spent.light == before.spent.light + before.lamp
    and after.spent.silk == before.spent.silk + silk
    and after.spent.crawling == before.spent.crawling + fare
    and after.spent.spilled == before.spent.spilled
    and after.spent.lost == before.spent.lost
    and after.spent.passed_on == before.spent.passed_on
    and after.growth == before.growth
    and after.meals == before.meals
    and after.yolk == before.yolk
}

// Beads that one line has lost don't make up for those that another has gained.
pub spec fn beads_gained(before: Body, after: Body) -> Int {
  max(after.lines[0] - before.lines[0], 0)
    + max(after.lines[1] - before.lines[1], 0)
    + max(after.lines[2] - before.lines[2], 0)
}

pub spec fn has_only_lost_silk(before: Body, after: Body) -> Bool {
  beads_gained(before, after) == 0
    and after.spot == before.spot
    and after.reserve == before.reserve
    and after.growth == before.growth
    and after.yolk == before.yolk
    and after.lamp == before.lamp
    and after.meals == before.meals
    and after.spent == before.spent
}

// Pays for the second of light that has just ended, and sets the lamp for the next.
pub fn Body.shine(edit self, wanted: Brightness) {
  claim @reserve == old @reserve - old @lamp and @spent.light == old @spent.light + old @lamp
  claim @lamp == min(wanted, @reserve)
  claim @spot == old @spot
    and @lines == old @lines
    and @meals == old @meals
    and @growth == old @growth
  claim @yolk == old @yolk and @spent == Spending { ..old @spent, light: @spent.light }

  @reserve -= @lamp
  @spent.light += @lamp
  @lamp = min(wanted, @reserve)
}

// Adds a bead to a line, if there's room for one and energy to spare.
pub fn Body.spin(edit self, line: LineNumber) {
  spec added = if old @spare() >= bead_price and old @lines[line] < longest_line { 1 } else { 0 }

  claim @lines[line] == old @lines[line] + added
  claim @reserve == old @reserve - added * bead_price
  claim @spent.silk == old @spent.silk + added * bead_price
  claim every other in 0..line_count { other == line or @lines[other] == (old @lines)[other] }
  claim @spot == old @spot
    and @lamp == old @lamp
    and @meals == old @meals
    and @growth == old @growth
  claim @yolk == old @yolk and @spent == Spending { ..old @spent, silk: @spent.silk }

  if @spare() < bead_price or @lines[line] == longest_line { return }
  @lines[line] += 1
  @reserve -= bead_price
  @spent.silk += bead_price
}

// Shortens a line to `keep` beads. What was paid for the rest is gone.
pub fn Body.cut(edit self, line: LineNumber, keep: Beads) {
  claim @lines[line] == min(old @lines[line], keep)
  claim every other in 0..line_count { other == line or @lines[other] == (old @lines)[other] }
  claim identical(self, Body { ..old self, lines: @lines })

  @lines[line] = min(@lines[line], keep)
}

// Moves to another spot, for one unit of energy for each unit of distance. Returns false, and stays
// where it is, if it can't afford to.
pub fn Body.crawl(edit self, to: Spot) -> Bool {
  spec fare = old @spot.distance_to(to)

  claim result == (fare <= old @spare())
  claim if result {
    @spot == to
      and @reserve == old @reserve - fare
      and @spent.crawling == old @spent.crawling + fare
  } else {
    identical(self, old self)
  }

  claim @lines == old @lines
    and @lamp == old @lamp
    and @meals == old @meals
    and @growth == old @growth
  claim @yolk == old @yolk and @spent == Spending { ..old @spent, crawling: @spent.crawling }

  distance = @spot.distance_to(to)
  if distance > @spare() { return false }
  @spot = to
  @reserve -= distance
  @spent.crawling += distance
  true
}

pub fn Body.eat(edit self) {
  claim @meals == old @meals + 1 and @reserve == min(old @reserve + midge_energy, capacity)
  claim @growth == min(old @growth + max(old @reserve + midge_energy - capacity, 0), full_growth)
  claim @spot == old @spot and @lines == old @lines and @lamp == old @lamp
  claim @yolk == old @yolk and @spent == Spending { ..old @spent, spilled: @spent.spilled }

  kept = min(midge_energy, capacity - @reserve)
  grown = min(midge_energy - kept, full_growth - @growth)
  @meals += 1
  @reserve += kept
  @growth += grown
  @spent.spilled += midge_energy - kept - grown
}

// Its accounts have no line shorter than a stub, so that's what they show once it has none.
pub fn Body.drop_lines(edit self) {
  claim identical(self, Body { ..old self, lines: [shortest_line; line_count] })

  @lines = [shortest_line; line_count]
}

pub fn Body.lose_growth(edit self) {
  claim @growth == 0 and @spent.lost == old @spent.lost + old @growth
  claim identical(self, Body { ..old self, growth: @growth, spent: @spent })
  claim @spent == Spending { ..old @spent, lost: @spent.lost }

  @spent.lost += @growth
  @growth = 0
}

// Gives up all of its reserve and its growth.
pub fn Body.pass_on(edit self) {
  claim @spent.passed_on == old @spent.passed_on + old @reserve + old @growth
  claim identical(self, Body { ..old self, reserve: 0, growth: 0, lamp: 0, spent: @spent })
  claim @spent == Spending { ..old @spent, passed_on: @spent.passed_on }

  @spent.passed_on += Int(@reserve) + @growth
  (@reserve, @growth, @lamp) = (0, 0, 0)
}
