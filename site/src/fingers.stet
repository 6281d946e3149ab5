// The fingers that began on the stick, or those that began on the sea. The oldest has its way.
import ./rules/grid { Point }

// A finger has no place from `let_go` until it next moves.
data Finger { id: Int, place: Point? = none }

// `down` is in the order that they came.
pub type Fingers { down: List<Finger> = [] }

pub fn Fingers.new() -> Fingers { Fingers {} }

pub fn Fingers.has(self, id: Int) -> Bool { @down.any(finger => finger.id == id) }

pub fn Fingers.land(edit self, id: Int) { @down.push(Finger { id }) }

pub fn Fingers.slide(edit self, id: Int, place: Point) {
  at = @down.find_where(finger => finger.id == id) else return
  @down[at].place = place
}

pub fn Fingers.lift(edit self, id: Int) {
  claim not @has(id)

  @down.retain(finger => finger.id != id)
}

// A finger keeps its turn, in case it's still down. One that lifted without the page hearing of it
// never moves again, so it neither counts nor stands in the way of the others.
pub fn Fingers.let_go(edit self) {
  claim @oldest_place() is none

  for edit finger in @down { finger.place = none }
}

pub fn Fingers.oldest_place(self) -> Point? {
  @down.first_where(finger => finger.place is not none)?.place
}
