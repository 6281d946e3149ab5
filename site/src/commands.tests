import test_tabs { css, wait }
import ./helpers/readings { gauge, is_paused, sand }
import ./helpers/tabs { start_job }

with test_tabs

test "a job that's paused in the middle of a spray stays paused when Space is let go" {
  tab = start_job()
  tab.key_down("space")
  wait(400ms)
  tab.click("Pause")
  tab.key_repeat("space")
  tab.key_up("space")
  expect is_paused(tab)
}

test "no key that was already down ends a pause, however long it's held" {
  set_time_limit(3m)
  tab = start_job()
  for key in ["space", "escape", "enter", "p", "e", "q", "m", "w", "down", "j"] {
    tab.key_down(key)
    if not is_paused(tab) { tab.click("Pause") }
    for _ in 0..3 {
      tab.key_repeat(key)
      expect (key, is_paused(tab)) == (key, true)
    }

    tab.key_up(key)
    expect (key, is_paused(tab)) == (key, true)
    tab.click("Resume")
  }
}

test "a fresh press of Space, Enter, Escape or P ends a pause, even if it's a long one" {
  set_time_limit(3m)
  tab = start_job()
  key = each("space", "enter", "escape", "p")
  tab.click("Pause")
  expect is_paused(tab)
  tab.key_down(key)
  tab.key_repeat(key)
  tab.key_up(key)
  expect not is_paused(tab)
}

test "on a Dvorak keyboard, the pump's key is still the one beside the motor's" {
  expect meaning_of(KeyEvent { code: "KeyW", key: "," }) == :held(:ahead)
  expect meaning_of(KeyEvent { code: "KeyE", key: "." }) == :pressed(:pump)
}

test "on a French keyboard, the doors' key is beside the motor's, and the letter Q still steers" {
  expect meaning_of(KeyEvent { code: "KeyQ", key: "a" }) == :pressed(:dump)
  expect meaning_of(KeyEvent { code: "KeyA", key: "q" }) == :held(:port)
}

// Each layout has what these keys type.
const places = "Q W E R T Y U I O P A S D F G H J K L Semicolon Quote Z X C V B N M"

table Layout | typed: Str {
  qwerty     | "qwertyuiopasdfghjkl;'zxcvbnm"
  caps_lock  | "QWERTYUIOPASDFGHJKL;'ZXCVBNM"
  azerty     | "azertyuiopqsdfghjklmùwxcvbn,"
  bepo       | "bépoè^vdljauie,ctsrnmàyx.k'q"
  colemak    | "qwfpgjluy;arstdhneio'zxcvbkm"
  dvorak     | "',.pyfgcrlaoeuidhtns-;qjkxbm"
  russian    | "йцукенгшщзфывапролджэячсмить"
}

fn Layout.presses(self) -> List<KeyEvent> {
  codes = places.words().list().map(place => if place.size == 1 { "Key{place}" } else { "{place}" })
  letters = @typed.chars.list()
  List.filled_by(codes.size, i => KeyEvent { code: codes[i], key: "{letters[i]}" })
}

test "on any keyboard, everything has a key" {
  meanings = each(Layout.all).presses().filter_map(press => meaning_of(press))
  for shortcut in Shortcut.all { expect meanings.has(:pressed(shortcut)) }
  for control in Control.all { expect control == :spray or meanings.has(:held(control)) }
}

test "a shortcut's own letter works wherever it is, unless that key drives" {
  for press in each(Layout.all).presses().filter(press => control_for(press.code) is none) {
    command = commands.first_where(it => it.keys == press.key.lower_ascii()) else continue
    expect meaning_of(press) == :pressed(command.id)
  }
}

test "printing the help doesn't end the pause" {
  tab = start_job()
  tab.press("p")
  tab.press(each("ctrl+p", "meta+p"))
  expect is_paused(tab)
}

test "the briefing says which keys pause and dump" {
  shown = start_job().texts(css(".briefing kbd kbd"))
  expect shown.has("P") and shown.has("Q")
}

test "the help has a key for every shortcut" {
  tab = start_job()
  tab.click("Pause")
  shown = tab.texts(css("dialog kbd kbd")).map(cap => cap.lower_ascii())
  expect Shortcut.all.filter(id => not commands.any(it => it.id == id and shown.has(it.keys))) == []
}

test "Space sprays, and doesn't press the button that was last clicked" {
  tab = start_job()
  tab.click("Pump")
  tab.click("Pump")
  tab.key_down("space")
  wait(1s)
  tab.key_up("space")
  expect tab.attribute("Pump", "aria-pressed") == "true"
  expect sand(tab).laid > 0
}

test "P pauses and resumes, and the keys still work afterward" {
  tab = start_job()
  tab.press("p")
  tab.press("p")
  expect not tab.is_visible("Paused")
  tab.key_down("up")
  wait(1400ms)
  expect gauge(tab, "tide")[0] == "2:29"
}

test "pressing Command lets go of the spray" {
  tab = start_job()
  tab.key_down("space")
  wait(1s)
  tab.press("meta+k")
  laid = sand(tab).laid
  wait(1s)
  expect sand(tab).laid == laid > 0
}
