// A star chart, which joins bright lamps into named constellations. Each lasts for as long as its
// larvae stay bright and close together. The larvae know nothing of it.
import shading { Vec2, clamp, saturate, vec2 }
import ./space
import ./stars { Star }

const names: List<Text> = [
  "The Eel", "The Ferryman", "The Lantern", "The Moth", "The Loom", "The Heron", "The Net",
  "The Spindle", "The Oar", "The Crayfish", "The Fern", "The Hook", "The Mayfly", "The Ladle",
  "The Harp", "The Glutton", "The Canoe", "The Thief", "The Needle", "The Bat", "The Widow",
  "The Kingfisher", "The Stair", "The Hermit",
]

// A lamp has to be brighter to join than to stay, so that the chart doesn't flicker.
const bright_enough_to_join: F32 = 5.5
const bright_enough_to_stay: F32 = 2.5

const shortest_link: F32 = 48
const longest_link: F32 = 125
const gap_between_constellations: F32 = 85
const most_members = 7

// One that has fewer members than this isn't drawn.
const fewest_members = 3

pub data Link { from: Size, to: Size }

pub data Constellation { key name: Text, members: List<Size>, label_at: Vec2 }

// `ink` has each link that's showing, and how strongly.
pub type Chart {
  pub readonly constellations: List<Constellation> = [],
  pub readonly ink: Map<Link, F32> = Map(),
  links: Set<Link> = Set(),
  names_used: Size = 0,
  until_review: F32 = 0,
}

pub fn Chart.new() -> Chart { Chart {} }

pub fn Chart.advance(edit self, stars: [Star], seconds: F32) {
  @until_review -= seconds
  has_lost_a_lamp = @constellations.any(
    constellation => constellation.members.any(id => not stars[id].stage.has_lamp)
  )
  if @until_review <= 0 or has_lost_a_lamp {
    @review(stars)
    @until_review = 1.5
  }

  for link in @links { _ = @ink.get_or_insert(link, 0) }
  for link, edit strength in @ink {
    strength = saturate(strength + (if @links.has(link) { seconds } else { -seconds }) * 1.5)
  }

  @ink.retain((link, strength) => strength > 0 or @links.has(link))

  // There's no fading for a link to the dead.
  @ink.retain((link, _) => stars[link.from].stage.is_alive and stars[link.to].stage.is_alive)
  for edit constellation in @constellations {
    constellation.label_at =
      constellation.label_at.mix(label_place(constellation.members, stars), saturate(seconds * 2))
  }
}

fn shines(star: Star, least: F32) -> Bool { star.stage.has_lamp and star.glow >= least }

fn Chart.review(edit self, stars: [Star]) {
  for edit constellation in @constellations {
    constellation.members.retain(id => shines(stars[id], bright_enough_to_stay))
    constellation.members = join_up(constellation.members, stars).0
  }

  @constellations.retain(constellation => constellation.members.size >= fewest_members)
  var bright = List
    .filled_by(stars.size, id => Size(id))
    .filter(id => shines(stars[id], bright_enough_to_join))
  bright.sort_by(id => -stars[id].glow)
  for position in 0..@constellations.size {
    @constellations[position].members =
      @gather(copy @constellations[position].members, bright, stars)
  }

  for id in bright { @try_to_found(id, bright, stars) }

  @links =
    Set.of(@constellations.flat_map(constellation => join_up(constellation.members, stars).1))
}

fn Chart.try_to_found(edit self, founder: Size, bright: [Size], stars: [Star]) {
  if @constellations.size == names.size or not @is_clear(founder, [], stars) { return }

  members = @gather([founder], bright, stars)
  if members.size <= fewest_members { return }

  while @constellations.any(
    constellation => constellation.name == names[@names_used % names.size]
  ) {
    @names_used += 1
  }

  name = names[@names_used % names.size]
  @names_used += 1
  @constellations.push(Constellation { name, members, label_at: label_place(members, stars) })
}

// These members, and any bright lamps that there's room to add to them.
fn Chart.gather(self, take members: List<Size>, bright: [Size], stars: [Star]) -> List<Size> {
  while members.size < most_members {
    recruit = bright.first_where(id => {
      shortest_link <= distance_to(members, id, stars) <= longest_link
        and @is_clear(id, members, stars)
    }) else break

    members.push(recruit)
  }

  members
}

// Whether a lamp is well away from every constellation but its own.
fn Chart.is_clear(self, id: Size, own: [Size], stars: [Star]) -> Bool {
  @constellations.all(
    constellation => own.has(constellation.members[0])
      or distance_to(constellation.members, id, stars) >= gap_between_constellations
  )
}

fn distance_between(a: Size, b: Size, stars: [Star]) -> F32 { (stars[a].at - stars[b].at).length() }

fn distance_to(members: [Size], id: Size, stars: [Star]) -> F32 {
  var least: F32 = 1e6
  for member in members { least = min(least, distance_between(member, id, stars)) }

  least
}

// Joins members by the shortest links, starting from the first. Returns those that could be
// reached, and the links.
fn join_up(members: [Size], stars: [Star]) -> (List<Size>, List<Link>) {
  var joined: List<Size> = [members.first() else return ([], [])], links = List<Link>()
  loop {
    next = members.filter(id => not joined.has(id)).min_by(id => distance_to(joined, id, stars))
      else break
    neighbor = joined.min_by(id => distance_between(id, next, stars)) else break
    if distance_between(neighbor, next, stars) > longest_link * 1.3 { break }

    joined.push(next)
    links.push(Link { from: min(neighbor, next), to: max(neighbor, next) })
  }

  (joined, links)
}

// A name is written just under its constellation's lowest lamp.
fn label_place(members: [Size], stars: [Star]) -> Vec2 {
  lowest = members.max_by(id => stars[id].at.y) else panic("a constellation has no members")
  vec2(clamp(stars[lowest].at.x, 70, space.width - 70), stars[lowest].at.y + 16)
}
