// What to tell someone about the loop that they've made.
import ./cinches
import ./world { World }

pub type Advice = no_catch | loose | raining(coils: Int) | spent | too_wide | tied | aimed | harvest

// It's said for this many seconds why a knot didn't hold.
const seconds_to_explain = 5.0

pub fn Advice.of(world: World) -> Advice {
  if world.is_tied() {
    return if is_aimed(world) { :aimed } else { :tied }
  }

  if world.knot_failed is some(time) and world.time - time < seconds_to_explain { return :too_wide }
  if world.bank.is_ripe() { return :harvest }
  if world.grips.is_empty() { return :no_catch }

  // A spent cloud still drips now and then, which isn't worth announcing.
  if not world.grips.any(grip => cinches.has_more_to_give(grip, world.water)) { return :spent }
  if world.shower is some(shower) and world.time - shower.time < 0.6 {
    return :raining(shower.coils)
  }

  if world.is_too_wide_for(world.sky) { :too_wide } else { :loose }
}

// Whether a mark is on a terrace that still needs rain.
fn is_aimed(world: World) -> Bool {
  (sky, thirsty) = (world.sky, world.bank.terraces.filter(terrace => not terrace.is_ripe()))
  world.marks().any(x => {
    thirsty.any(terrace => terrace.covers(sky.percent_across(x), sky.terrace_reach()))
  })
}

pub fn Advice.words(self) -> Text {
  match self {
    :no_catch => "Circle a cloud until the dragon crosses its own body."
    :loose => "Caught! Pull to wring it, or tap the pearl to tie and carry it."
    :raining(1) => "Rain! A second coil would squeeze harder."
    :raining(2) => "A double coil. It’s pouring!"
    :raining(coils) => "{coils} coils. A cloudburst!"
    :spent => "There’s little to wring in this loop. Try a fuller cloud."
    :too_wide => "Too wide to tie in this window. Wring it here, or catch less."
    :tied => "Tied! Carry it until the mark is on a terrace that needs rain."
    :aimed => "Over a terrace. Tap the pearl to untie, then pull away."
    :harvest => "A harvest! New terraces are on their way."
  }
}
