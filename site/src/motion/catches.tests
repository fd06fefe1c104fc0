// Checks that a knot keeps what it was tied around, for the tests of carrying.
import ./player { Player }
import ./world { World }

// What a grip held when it was tied. A puff is known by its quirk, since its number can change.
pub data Catch { quirks: List<F64>, coils: Int, room: Int }

pub fn catches_in(world: World) -> List<Catch> {
  world.grips.map(grip => Catch {
    quirks: grip.caught.map(index => world.water.puffs[index].form.quirk),
    coils: grip.coils,
    room: grip.noose.room,
  })
}

// Expects each catch to be as it was tied.
pub fn expect_kept(held: [Catch], player: Player) {
  expect held.all(one => one.is_kept_in(player.world))
}

fn Catch.is_kept_in(self, world: World) -> Bool {
  forms = world.water.puffs.map(puff => puff.form).filter(form => @quirks.has(form.quirk))
  is_in_air = forms.all(form => {
    0.0 < form.position.x < world.sky.width and 0.0 < form.position.y < world.surface()
  })

  coils =
    forms.map(form => world.loops.map(noose => noose.turns_around(form.position)).max() else 0)
  has_room = forms.all(form => {
    noose = world.loops.first_where(noose => noose.winds_around(form.position)) else return false
    10 * (noose.room - @room).abs() <= @room
  })

  world.is_tied() and is_in_air and has_room and coils.max() == @coils
}
