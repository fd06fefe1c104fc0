// The page: two canvases that fill the window, and the words and buttons that lie over them.
import icons { Icon }
import widgets/dialog
import widgets/shortcuts { Command }
import widgets/tooltips
import ./help { HowToPlay }
import ./ledger { Ledger }
import ./motion/world { World }
import ./play
import ./rules/terraces { Bank }
import ./rules/water { Water }
import ./sound
import ./tallies { Tallies }

// No handler or task can make rain except by a step of the world, whose claims say when it may.
claim never uses Water.wring except [World.step]

// Nor can one water a terrace, or clear one.
claim never uses Bank.water except [World.step]
claim never uses Bank.wait except [World.step]

type Control = knot | pilot | pause | sound | help

const commands: List<Command<Control>> = [
  Command { id: :knot, label: "Tie or untie the knot", keys: "c" },
  Command { id: :pilot, label: "Let the dragon fly itself", keys: "d" },
  Command { id: :pause, label: "Pause", keys: "p" },
  Command { id: :sound, label: "Sound", keys: "s" },
  Command { id: :help, label: "How to play", keys: "?" },
]

var listener = shortcuts.Listener()
var shows_help = false

live hint = if play.is_paused {
  "Paused. Press the sky to go on."
} else if play.is_piloted {
  "Wring clouds over the terraces. Press the sky to take the pearl."
} else {
  play.advice.words()
}

fn operate(control: Control) {
  match control {
    :knot => play.toggle_knot()
    :pilot => play.toggle_pilot()
    :pause => play.toggle_pause()
    :sound => sound.toggle()
    :help => {
      play.release_all()
      @shows_help = true
    }
  }
}

fn press_key(event: KeyEvent) {
  play.press_key(event)
  if not event.repeat and @listener.press(event, commands) is some(control) { operate(control) }
}

view Page() {
  <main class="dark" on.keydown={press_key(event)} on.keyup={play.release_key(event)}>
    <canvas id="landscape" aria-hidden="true"></canvas>
    <canvas
      id="sky"
      class.waiting={play.is_piloted or play.is_paused}
      role="img"
      aria-label="A long red dragon among clouds, over a river"
      on.pointerdown={play.press(event)}
      on.pointermove={play.follow(event)}
      on.pointerup={play.lift(event)}
      on.pointercancel={play.let_go(event)}
    ></canvas>
    <header>
      <h1>"The Cloud Wringer"</h1>
      <Buttons/>
      <p id="hint" role="status">{@hint}</p>
      <p id="harvests" role="status">{play.harvests.with_noun("harvest", "harvests")}</p>
    </header>
    <Tallies/>
    <Ledger/>
    if @shows_help { <Help/> }
    <tooltips.Tooltips/>
  </main>
}

view Buttons() {
  <div class="buttons">
    <Button control={:pilot} aria-pressed={play.is_piloted}><Icon name={icons.sparkles}/></Button>
    <Button control={:pause} aria-pressed={play.is_paused}><Icon name={icons.pause}/></Button>
    <Button control={:sound} aria-pressed={sound.is_on}>
      <Icon name={if sound.is_on { icons.volume_2 } else { icons.volume_x }}/>
    </Button>
    <Button control={:help}><Icon name={icons.info}/></Button>
  </div>
}

view Button(control: Control, children: view(), ...button) {
  command = commands.first_where(command => command.id == control) else return
  <button
    aria-label={command.label}
    data-tip={command.label}
    data-tip-keys={command.keys.upper_ascii()}
    on.click={operate(control)}
    ...
  >
    children()
  </button>
}

view Help() {
  <dialog.Dialog aria-label="How to wring a cloud" on.close={@shows_help = false}>
    <HowToPlay/>
    <shortcuts.Sheet commands={commands}/>
    <button class="primary" on.click={@shows_help = false}>"Back to the sky"</button>
  </dialog.Dialog>
}
