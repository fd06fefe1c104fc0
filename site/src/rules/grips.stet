// Which puffs the body has caught, and in how many coils.
import ./loops { Loop }
import ./plane { Point }
import ./squeeze { Coils }
import ./water { Puff }

// A loop that has caught something. `caught` has the positions of its puffs in the list of puffs.
pub data Grip { noose: Loop, coils: Coils, caught: List<Int> }

// Each puff goes to the first loop that winds around it, so pass the tightest loops first.
pub fn find(loops: [Loop], puffs: [Puff]) -> List<Grip> {
  // A puff is caught only if one of these loops winds around it.
  claim every grip in result {
    any noose in loops { identical(noose, grip.noose) }
  }

  claim every grip in result {
    every index in grip.caught {
      0 <= index < puffs.size and grip.noose.winds_around(puffs[index].form.position)
    }
  }

  var grips = List<Grip>()
  var is_taken = List.filled(puffs.size, false)
  for noose in loops {
    var caught = List<Int>(), coils: Coils = 1
    for index, puff in puffs {
      if is_taken[index] or not noose.winds_around(puff.form.position) { continue }
      is_taken[index] = true
      caught.push(index)
      coils = max(coils, coils_around(puff.form.position, loops))
    }

    if not caught.is_empty() { grips.push(Grip { noose, coils, caught }) }
  }

  grips
}

// Two strands that weave across each other make many loops out of one turn. So the coils are the
// most turns that any one loop makes, and not the number of loops.
fn coils_around(spot: Point, loops: [Loop]) -> Int {
  loops.map(noose => noose.turns_around(spot)).max() else 0
}
