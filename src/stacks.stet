// Whether a place is land, given the rings that it's within.
//
// It's land if it's within an outline, and within no hole that erases that outline.
import ./rings { Ring }

// A hole erases the outlines from the ring numbered `first_erased` up to itself.
pub type Role = outline | hole(first_erased: Size)

pub fn roles_of(rings: [Ring]) -> List<Role> {
  var roles = List<Role>(), first_of_polygon: Size = 0
  for number, ring in rings {
    if ring.polygon != rings[first_of_polygon].polygon { first_of_polygon = number }
    first_erased = if ring.polygon is none { 0 } else { first_of_polygon }
    roles.push(if ring.is_hole { :hole(first_erased) } else { :outline })
  }

  roles
}

pub data Hole { ring: Size, first_erased: Size }

// The rings that a place is within, each list in ascending order of their numbers.
pub data Stack { outlines: List<Size> = [], holes: List<Hole> = [] }

spec fn is_in_order(stack: Stack) -> Bool {
  stack.outlines.is_sorted() and every later in 0..stack.holes.size {
    every earlier in 0..later { stack.holes[earlier].ring < stack.holes[later].ring }
  }
}

// Goes into the ring, or out of it.
pub fn Stack.cross(edit self, ring: Size, role: Role) {
  claim if is_in_order(old self) { is_in_order(self) }

  match role {
    :outline => {
      at = @outlines.partition_point(number => number < ring)
      if @outlines.get(at) == ring { _ = @outlines.remove(at) } else { @outlines.insert(at, ring) }
    }
    :hole(first_erased) => {
      at = @holes.partition_point(hole => hole.ring < ring)
      if @holes.get(at)?.ring == ring {
        _ = @holes.remove(at)
      } else {
        @holes.insert(at, Hole { ring, first_erased })
      }
    }
  }
}

spec fn erases(hole: Hole, outline: Size) -> Bool { hole.first_erased <= outline < hole.ring }

// Returns the first of the holes that erases this outline.
pub fn Stack.eraser_of(self, outline: Size) -> Hole? {
  claim if is_in_order(self) {
    match result {
      some(hole) => @holes.has(hole) and erases(hole, outline)
      none => every hole in @holes { not erases(hole, outline) }
    }
  }

  later = @holes[@holes.partition_point(hole => hole.ring <= outline)..]
  later.first_where(hole => hole.first_erased <= outline)
}

// Returns the last of the outlines that isn't erased.
fn Stack.last_unerased(self) -> Size? {
  for outline in reverse @outlines {
    hole = @eraser_of(outline) else return outline
    if hole.first_erased == 0 { break }
  }

  none
}

pub fn Stack.is_land(self) -> Bool {
  claim if is_in_order(self) {
    result == any outline in @outlines {
      every hole in @holes { not erases(hole, outline) }
    }
  }

  @last_unerased() is not none
}

// Visits enough of the rings to settle whether the place is land, whichever others are left out.
pub fn Stack.each_deciding_ring(self, visit: fn(Size)) {
  if @last_unerased() is some(outline) { return visit(outline) }

  for outline in reverse @outlines {
    hole = @eraser_of(outline) else panic("an outline isn't erased, where there's no land")
    visit(hole.ring)
    if hole.first_erased == 0 { break }
  }
}
