// The keyboard: keys that are held to drive the boat, and shortcuts that are pressed once.
import widgets/shortcuts { Command }
import ./controls { Control, control_for }
import ./game
import ./sound

type Shortcut = pump | dump | sound | pause

const commands: List<Command<Shortcut>> = [
  Command { id: :pump, label: "Start or stop the pump", keys: "e" },
  Command { id: :dump, label: "Open or shut the doors", keys: "q" },
  Command { id: :sound, label: "Turn the sound on or off", keys: "m" },
  Command { id: :pause, label: "Pause", keys: "p" },
  Command { id: :pause, label: "Pause", keys: "escape" },
]

// On some layouts a shortcut's letter is missing, or is on a key that drives. So each also answers
// to its letter's place on an American keyboard.
table shortcut_at(code: Str) -> Shortcut? {
  "KeyE" => :pump
  "KeyQ" => :dump
  "KeyM" => :sound
  "KeyP" => :pause
  else   => none
}

type Meaning = held(Control) | pressed(Shortcut)

fn meaning_of(event: KeyEvent) -> Meaning? {
  if event.ctrl or event.meta or event.alt { return none }
  if control_for(event.code) is some(control) { return :held(control) }
  if event.repeat { return none }

  // No shortcut is a sequence of keys, so the listener has nothing to remember.
  var listener = shortcuts.Listener()
  :pressed(listener.press(event, commands) else try shortcut_at(event.code))
}

pub fn key_down(event: KeyEvent) {
  // A Mac doesn't report keys that come up while Command is down.
  if event.meta { game.release_all() }
  if game.screen != :playing { return }
  meaning = meaning_of(event) else return
  event.prevent_default()
  match meaning {
    :held(control) => game.hold(:keyboard(event.code), control)
    :pressed(:pump) => game.toggle_pump()
    :pressed(:dump) => game.toggle_doors()
    :pressed(:sound) => sound.toggle()
    :pressed(:pause) => game.pause()
  }
}

pub fn key_down_in_pause(event: KeyEvent) {
  // These may have been down since before the pause, and the browser would end it for a repeat.
  if event.repeat and event.key is " " | "Escape" { event.prevent_default() }
  if meaning_of(event) == :pressed(:pause) { game.resume() }
}

pub fn key_up(event: KeyEvent) {
  // Some browsers click the focused button when Space comes up.
  if game.screen == :playing and event.code == "Space" { event.prevent_default() }
  game.release(:keyboard(event.code))
}
