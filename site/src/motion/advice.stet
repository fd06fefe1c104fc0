// What to tell someone about the loop that they've made.
import ./cinches
import ./world { World }

pub type Advice = no_catch | loose | raining(coils: Int) | spent

pub fn Advice.of(world: World) -> Advice {
  if world.grips.is_empty() { return :no_catch }

  // A spent cloud still drips now and then, which isn't worth announcing.
  if not world.grips.any(grip => cinches.has_more_to_give(grip, world.water)) { return :spent }
  shower = world.shower else return :loose
  if world.time - shower.time < 0.6 { :raining(shower.coils) } else { :loose }
}

pub fn Advice.words(self) -> Text {
  match self {
    :no_catch => "Circle a cloud until the dragon crosses its own body."
    :loose => "Caught! Now pull away to draw the loop tight."
    :raining(1) => "Rain! A second coil would squeeze harder."
    :raining(2) => "A double coil. It’s pouring!"
    :raining(coils) => "{coils} coils. A cloudburst!"
    :spent => "There’s little to wring in this loop. Try a fuller cloud."
  }
}
