// Gestures of three fingers, on the phone that `start_on_phone` opens.
import random
import test_tabs { BrowserTab, css, wait }

// In pixels from the target's corner. The game fills the window.
pub table Spot  | target: Str       | x: F64 | y: F64 {
  sea_east      | ".game"           | 370.0  | 440.0
  sea_northwest | ".game"           | 40.0   | 300.0
  sea_north     | ".game"           | 220.0  | 200.0
  sea_south     | ".game"           | 280.0  | 520.0
  stick_east    | ".stick"          | 126.0  | 64.0
  stick_south   | ".stick"          | 64.0   | 126.0
  stick_west    | ".stick"          | 32.0   | 64.0
  stick_north   | ".stick"          | 64.0   | 2.0
  pump          | "[title$='(E)']"  | 20.0   | 20.0
  dump          | "[title$='(Q)']"  | 20.0   | 20.0
  sound         | "[title$='(M)']"  | 20.0   | 20.0
  pause         | "[title$='(P)']"  | 20.0   | 20.0
  gauge         | ".tide"           | 20.0   | 20.0
  resume        | ".pause .primary" | 20.0   | 20.0
  pause_heading | ".pause h2"       | 20.0   | 20.0
  pause_text    | ".pause"          | 200.0  | 200.0
}

pub type Gesture =
  | land(finger: Int, Spot)
  | slide(finger: Int, Spot)
  | lift(finger: Int)
  | interruption
  | hold(Duration)

pub fn perform(tab: BrowserTab, gesture: Gesture) {
  match gesture {
    :land(finger, spot) => tab.finger_down(css(spot.target), spot.x, spot.y, finger: finger)
    :slide(finger, spot) => tab.finger_move(css(spot.target), spot.x, spot.y, finger: finger)
    :lift(finger) => tab.finger_up(finger: finger)
    :interruption => tab.cancel_touch()
    :hold(time) => wait(time)
  }
}

// A finger that's down. A list of them is in the order that they came.
pub data Contact { finger: Int, began: Spot, spot: Spot }

pub fn track(edit contacts: List<Contact>, gesture: Gesture) {
  match gesture {
    :land(finger, spot) => contacts.push(Contact { finger, began: spot, spot })
    :slide(finger, spot) => {
      for edit contact in contacts {
        if contact.finger == finger { contact.spot = spot }
      }
    }
    :lift(finger) => contacts.retain(it => it.finger != finger)
    :interruption => contacts.clear()
    :hold(_) => {}
  }
}

// Where fingers land and where they slide to, and how often one that's down slides and doesn't
// lift.
pub data Habits { landings: List<Spot>, slides: List<Spot>, slide_percent: Int }

pub fn Habits.next_gesture(self, contacts: [Contact], edit rng: random.Rng) -> Gesture {
  finger = 1 + rng.below(3)
  if not contacts.any(it => it.finger == finger) {
    return :land(finger, @landings[rng.below(@landings.size)])
  }

  if rng.below(20) == 0 { return :interruption }
  if rng.below(100) >= @slide_percent { return :lift(finger) }
  :slide(finger, @slides[rng.below(@slides.size)])
}

// Opening the page is slow, so a test plays one long session and not many short ones.
pub fn Habits.session(self, length: Size) -> List<Gesture> {
  var rng = random.new(1), contacts = List<Contact>()
  List.filled_by(length, _ => {
    gesture = @next_gesture(contacts, edit rng)
    track(edit contacts, gesture)
    gesture
  })
}
