// Which puffs the body has caught, and in how many coils.
import ./loops { Loop }
import ./outline
import ./plane { Point }
import ./squeeze { Coils }

// A loop that has caught something. `caught` has the positions of its puffs in the list of puffs.
pub data Grip { noose: Loop, coils: Coils, caught: List<Int> }

// `spots` has the middle of each puff, and each goes to the tightest loop that winds around it.
pub fn find(nooses: [Loop], spots: [Point]) -> List<Grip> {
  proved require loops.is_tightest_first(nooses)

  claim are_grips_of(result, nooses, spots)

  var grips = List<Grip>()
  var is_taken = List.filled(spots.size, false)
  for done, noose in nooses {
    invariant every grip in grips { is_grip_of(grip, nooses, spots) }
    invariant every index, spot in spots {
      is_taken[index] == is_wound_by(nooses[..done], spot)
        and times_caught(grips, index) == Int(is_taken[index])
    }

    caught = take_inside(noose, spots, edit is_taken)
    if caught.is_empty() { continue }
    grips.push(Grip { noose, coils: coils_around(caught, nooses, spots), caught })
  }

  grips
}

fn take_inside(noose: Loop, spots: [Point], edit is_taken: List<Bool>) -> List<Int> {
  proved require is_taken.size == spots.size

  claim is_taken.size == spots.size
  claim every index in result {
    0 <= index < spots.size and not (old is_taken)[index] and noose.winds_around(spots[index])
  }

  claim every index, spot in spots {
    is_taken[index] == ((old is_taken)[index] or noose.winds_around(spot))
      and result.count_of(index) == Int(is_taken[index]) - Int((old is_taken)[index])
  }

  var caught = List<Int>()
  for index, spot in spots {
    if is_taken[index] or not noose.winds_around(spot) { continue }
    is_taken[index] = true
    caught.push(index)
  }

  caught
}

// Two strands that weave across each other make many loops out of one turn. So the coils are the
// most turns that any one loop makes, and not the number of loops.
fn coils_around(caught: [Int], nooses: [Loop], spots: [Point]) -> Coils {
  proved require every index in caught { 0 <= index < spots.size }
  proved require any index in caught { is_wound_by(nooses, spots[index]) }

  claim is_most_turns(result, caught, nooses, spots)

  var coils: Coils = 1
  for index in caught {
    invariant coils == 1 or any i in caught { most_turns(nooses, spots[i]) == coils }

    coils = max(coils, most_turns(nooses, spots[index]))
  }

  coils
}

fn most_turns(nooses: [Loop], spot: Point) -> Int {
  claim every noose in nooses { turns(noose, spot) <= result }
  claim result == 0 or any noose in nooses { turns(noose, spot) == result }

  nooses.map(noose => noose.turns_around(spot)).max() else 0
}

// A puff is caught once if any loop winds around it, and otherwise isn't caught.
pub spec fn are_grips_of(grips: [Grip], nooses: [Loop], spots: [Point]) -> Bool {
  (every grip in grips { is_grip_of(grip, nooses, spots) })
    and every index, spot in spots { times_caught(grips, index) == Int(is_wound_by(nooses, spot)) }
}

// A grip is one of the loops, and the tightest that winds around each of its puffs.
spec fn is_grip_of(grip: Grip, nooses: [Loop], spots: [Point]) -> Bool {
  (any noose in nooses { identical(noose, grip.noose) })
    and (every index in grip.caught {
      0 <= index < spots.size and is_tightest_around(grip.noose, nooses, spots[index])
    })
    and is_most_turns(grip.coils, grip.caught, nooses, spots)
}

spec fn is_tightest_around(noose: Loop, nooses: [Loop], spot: Point) -> Bool {
  noose.winds_around(spot) and every other in nooses {
    if other.winds_around(spot) { noose.room <= other.room }
  }
}

// Some loop goes this many times around one of the puffs, and none goes more.
spec fn is_most_turns(coils: Int, caught: [Int], nooses: [Loop], spots: [Point]) -> Bool {
  (any index in caught {
    any noose in nooses { turns(noose, spots[index]) == coils }
  })
    and every index in caught {
      every noose in nooses { turns(noose, spots[index]) <= coils }
    }
}

spec fn turns(noose: Loop, spot: Point) -> Int { outline.winding(noose.corners, spot).abs() }

spec fn is_wound_by(nooses: [Loop], spot: Point) -> Bool {
  any noose in nooses { noose.winds_around(spot) }
}

spec fn times_caught(grips: [Grip], index: Int) -> Int {
  grips.sum(grip => grip.caught.count_of(index))
}
