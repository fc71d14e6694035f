// Where the card goes, in whole pixels from the window's top left corner.

pub data Box { left: Int, top: Int, width: Int, height: Int } where width >= 0 and height >= 0

fn Box.right(self) -> Int { @left + @width }
fn Box.bottom(self) -> Int { @top + @height }

fn Box.is_inside(self, outer: Box) -> Bool {
  outer.left <= @left
    and @right() <= outer.right()
    and outer.top <= @top
    and @bottom() <= outer.bottom()
}

fn Box.overlaps(self, other: Box) -> Bool {
  max(@left, other.left) < min(@right(), other.right())
    and max(@top, other.top) < min(@bottom(), other.bottom())
}

// The nearest box that's inside `outer`, which is only smaller if it has to be.
fn Box.fitted_into(self, outer: Box) -> Box {
  (width, height) = (min(@width, outer.width), min(@height, outer.height))
  Box {
    left: @left.clamp(outer.left, outer.right() - width),
    top: @top.clamp(outer.top, outer.bottom() - height),
    width,
    height,
  }
}

spec fn Box.has(self, x: Int, y: Int) -> Bool {
  @left <= x < @left + @width and @top <= y < @top + @height
}

spec fn Box.encloses(self, other: Box) -> Bool {
  0 <= other.left - @left <= @width - other.width
    and 0 <= other.top - @top <= @height - other.height
}

spec fn Box.is_no_larger_than(self, other: Box) -> Bool {
  @width <= other.width and @height <= other.height
}

spec fn Box.area(self) -> Int { @width * @height }

spec fn is_allowed(card: Box, room: Box, ring: Box) -> Bool {
  (across, down) = (ring.left - card.left, ring.top - card.top)
  room.encloses(card)
    and not (-ring.width < across < card.width and -ring.height < down < card.height)
}

// Places a card that was at `was`, somewhere in `room` that's clear of `ring`. `whole` has the size
// that it needs to show everything.
pub fn place(was: Box, whole: Box, room: Box, ring: Box) -> Box {
  // No pixel of it is outside the room, or hides one of the ring's.
  claim every x: Int {
    every y: Int {
      if result.has(x, y) { room.has(x, y) and not ring.has(x, y) }
    }
  }

  // It only leaves its place when it has to, though a cramped card may grow back where it is.
  claim if is_allowed(was, room, ring) and was.width == whole.width and was.height == whole.height {
    result == was
  }

  claim if is_allowed(was, room, ring) and was.is_no_larger_than(whole) { result.encloses(was) }

  // If it can't stay, it goes where the most of it shows.
  claim result == was or every other: Box {
    if is_allowed(other, room, ring) and other.is_no_larger_than(whole) {
      other.area() <= result.area()
    }
  }

  regrown = Box { ..whole, left: was.left, top: was.top }.fitted_into(room)
  if not regrown.overlaps(ring) { return regrown }
  if was.is_inside(room) and not was.overlaps(ring) { return was }

  corners(whole, room, ring).max_by(box => box.width * box.height) else panic("there are four")
}

// The card in each part of the room that's to one side of the ring. It's as far from the ring as it
// can be, so that it needn't soon move again.
fn corners(whole: Box, room: Box, ring: Box) -> [Box; 4] {
  claim every other: Box {
    if is_allowed(other, room, ring) and other.is_no_larger_than(whole) {
      result.any(corner => other.is_no_larger_than(corner))
    }
  }

  (left, right) =
    (ring.left.clamp(room.left, room.right()), ring.right().clamp(room.left, room.right()))
  (top, bottom) =
    (ring.top.clamp(room.top, room.bottom()), ring.bottom().clamp(room.top, room.bottom()))
  low_left = Box { ..whole, left: room.left, top: room.bottom() }
  [
    low_left.fitted_into(Box { ..room, width: left - room.left }),
    low_left.fitted_into(Box { ..room, top: bottom, height: room.bottom() - bottom }),
    Box { ..low_left, left: room.right() }.fitted_into(Box {
      ..room,
      left: right,
      width: room.right() - right,
    }),
    Box { ..low_left, top: room.top }.fitted_into(Box { ..room, height: top - room.top }),
  ]
}
