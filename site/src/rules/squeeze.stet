// How much rain one squeeze makes.

// How many times the body goes around what it has caught.
pub type Coils = Int where it >= 1

// Each coil wrings out one drop, and another for every this many that don't fit.
const excess_per_drop = 24

pub fn drops_wrung(vapor: Int, room: Size, coils: Coils) -> Int {
  claim (result > 0) == (vapor > room)
  claim 0 <= result <= max(0, vapor - room)

  excess = vapor - room
  if excess <= 0 { return 0 }
  min(excess, coils * (1 + excess / excess_per_drop))
}

// More coils wring out more, unless fewer were enough to wring out all that didn't fit.
pub proof fn more_coils_squeeze_harder(vapor: Int, room: Size, fewer: Coils, more: Coils) {
  require fewer < more and vapor > room

  claim drops_wrung(vapor, room, more) >= min(drops_wrung(vapor, room, fewer) + 1, vapor - room)
  claim drops_wrung(vapor, room, 2) == min(2 * drops_wrung(vapor, room, 1), vapor - room)
}

expect drops_wrung(100, 100, 2) == 0
expect drops_wrung(101, 100, 2) == 1
expect drops_wrung(150, 100, 1) == 3
expect drops_wrung(150, 100, 2) == 6
