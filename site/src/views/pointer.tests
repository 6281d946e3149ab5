import test_tabs { wait }
import /site/src/helpers/gestures { Contact, Gesture, Habits, Spot, perform, track }
import /site/src/helpers/readings { Sand, Whereabouts, boat, sand }
import /site/src/helpers/tabs { start_on_phone }

with test_tabs

// Gives the boat's place and the sand after each hold. The recoil shows where the nozzle aimed.
fn outcome_of(gestures: [Gesture]) -> List<(Whereabouts, Sand)> {
  tab = start_on_phone()
  wait(400ms)
  var seen = List<(Whereabouts, Sand)>()
  for gesture in gestures {
    perform(tab, gesture)
    if gesture is :hold(_) { seen.push((boat(tab), sand(tab))) }
  }

  tab.close()
  seen
}

test "a second finger that brushes the sea changes nothing" {
  set_time_limit(3m)
  brushed = outcome_of([
    :land(1, :sea_east),
    :hold(1s),
    :land(2, :sea_northwest),
    :hold(200ms),
    :lift(2),
    :hold(6s),
  ])

  expect brushed == outcome_of([:land(1, :sea_east), :hold(1s), :hold(200ms), :hold(6s)])
}

test "the nozzle swings to a still finger once the first lifts, and stops when both have" {
  set_time_limit(3m)
  handed_over = outcome_of([
    :land(1, :sea_east),
    :land(2, :sea_northwest),
    :hold(1s),
    :lift(1),
    :hold(3s),
    :lift(2),
    :hold(1s),
  ])

  expect handed_over == outcome_of([
    :land(1, :sea_east),
    :hold(1s),
    :slide(1, :sea_northwest),
    :hold(3s),
    :lift(1),
    :hold(1s),
  ])

  [first, second, third] = handed_over.map(((_, books)) => books.laid) else panic("three holds")
  expect 0 < first < second == third
}

test "any three fingers play as one finger would, that went wherever the oldest of them was" {
  set_time_limit(5m)
  spots: List<Spot> = [:sea_east, :sea_northwest, :sea_north, :sea_south]
  var contacts = List<Contact>(), crowd = List<Gesture>(), alone = List<Gesture>()
  for gesture in (Habits { landings: spots, slides: spots, slide_percent: 33 }).session(90) {
    was_touching = not contacts.is_empty()
    track(edit contacts, gesture)
    crowd.push(gesture)
    alone.push(match contacts.first() {
      some(oldest) if was_touching => :slide(1, oldest.spot)
      some(oldest) => :land(1, oldest.spot)
      none => :lift(1)
    })

    crowd.push(:hold(200ms))
    alone.push(:hold(200ms))
  }

  expect outcome_of(crowd) == outcome_of(alone)
}
