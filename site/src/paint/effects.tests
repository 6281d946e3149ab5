import /site/src/rules/dredger { Orders }
import /site/src/rules/voyage { loaded_over }

test "the arc ends where the sand is laid, and is gone soon after the spray stops" {
  var voyage = Voyage(:stock(:tern_cay)), effects = Effects()
  voyage.advance(Orders { is_pumping: true, is_spraying: true })
  effects.advance(voyage)
  expect effects.grains.size == 8
  expect effects.grains.all(grain => (grain.to - voyage.dredger.landing()).length() < 2.5)

  for _ in 0..240 {
    voyage.advance(Orders {})
    effects.advance(voyage)
  }

  expect effects.grains.is_empty() and effects.puffs.all(puff => puff.kind == :wake)
}

// Whether the water is cloudy after the doors have been open for this long.
fn is_cloudy(bottom: Int, seconds: Int) -> Bool {
  var voyage = loaded_over(9000, _ => bottom), effects = Effects()
  for _ in 0..seconds * 60 {
    voyage.advance(Orders { is_dumping: true })
    effects.advance(voyage)
  }

  expect effects.grains.is_empty()
  effects.puffs.any(puff => puff.kind == :cloud)
}

// The load has gone after two seconds, and on the shoal none of it has room to fall.
test is_cloudy {
  -500, 1 => true
  -500, 4 => false
  -100, 1 => false
}
