import random
import test_tabs { css, wait }
import /site/src/helpers/readings { Sand, Whereabouts, boat, sand }
import /site/src/helpers/tabs { start_on_phone }

with test_tabs

// In pixels from the window's corner.
table Spot  | x: F64 | y: F64 {
  east      | 370.0  | 440.0
  northwest | 40.0   | 300.0
  north     | 220.0  | 200.0
  south     | 260.0  | 580.0
}

type Step = land(finger: Int, Spot) | slide(finger: Int, Spot) | lift(finger: Int) | hold(Duration)

// Gives the boat's place and the sand after each hold. The recoil shows where the nozzle aimed.
fn outcome_of(steps: [Step]) -> List<(Whereabouts, Sand)> {
  tab = start_on_phone()
  wait(400ms)
  var seen = List<(Whereabouts, Sand)>()
  for step in steps {
    match step {
      :land(finger, spot) => tab.finger_down(css(".game"), spot.x, spot.y, finger: finger)
      :slide(finger, spot) => tab.finger_move(css(".game"), spot.x, spot.y, finger: finger)
      :lift(finger) => tab.finger_up(finger: finger)
      :hold(time) => {
        wait(time)
        seen.push((boat(tab), sand(tab)))
      }
    }
  }

  tab.close()
  seen
}

test "a second finger that brushes the sea changes nothing" {
  set_time_limit(3m)
  brushed = outcome_of([
    :land(1, :east),
    :hold(1s),
    :land(2, :northwest),
    :hold(200ms),
    :lift(2),
    :hold(6s),
  ])

  expect brushed == outcome_of([:land(1, :east), :hold(1s), :hold(200ms), :hold(6s)])
}

test "the nozzle swings to a still finger once the first lifts, and stops when both have" {
  set_time_limit(3m)
  handed_over = outcome_of([
    :land(1, :east),
    :land(2, :northwest),
    :hold(1s),
    :lift(1),
    :hold(3s),
    :lift(2),
    :hold(1s),
  ])

  expect handed_over == outcome_of([
    :land(1, :east),
    :hold(1s),
    :slide(1, :northwest),
    :hold(3s),
    :lift(1),
    :hold(1s),
  ])

  [first, second, third] = handed_over.map(((_, books)) => books.laid) else panic("three holds")
  expect 0 < first < second == third
}

data Contact { finger: Int, spot: Spot }

// Opening the page is slow, so this is one long session and not many short ones.
test "any three fingers play as one finger would, that went wherever the oldest of them was" {
  set_time_limit(5m)
  var rng = random.new(1), contacts = List<Contact>()
  var crowd = List<Step>(), alone = List<Step>()
  for _ in 0..80 {
    (finger, spot) = (1 + rng.below(3), Spot.all[rng.below(Spot.all.size)])
    was_touching = not contacts.is_empty()
    if contacts.find_where(it => it.finger == finger) is not some(at) {
      crowd.push(:land(finger, spot))
      contacts.push(Contact { finger, spot })
    } else if rng.below(3) == 0 {
      crowd.push(:slide(finger, spot))
      contacts[at].spot = spot
    } else {
      crowd.push(:lift(finger))
      _ = contacts.remove(at)
    }

    alone.push(match contacts.first() {
      some(oldest) if was_touching => :slide(1, oldest.spot)
      some(oldest) => :land(1, oldest.spot)
      none => :lift(1)
    })

    crowd.push(:hold(200ms))
    alone.push(:hold(200ms))
  }

  expect outcome_of(crowd) == outcome_of(alone)
}
