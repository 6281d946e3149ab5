import /site/src/rules/dredger { Orders }

test "the arc ends where the sand is laid, and is gone soon after the spray stops" {
  var voyage = Voyage(:tern_cay), effects = Effects()
  voyage.advance(Orders { is_pumping: true, is_spraying: true })
  effects.advance(voyage)
  expect effects.grains.size == 8
  expect effects.grains.all(grain => (grain.to - voyage.dredger.landing()).length() < 2.5)

  for _ in 0..240 {
    voyage.advance(Orders {})
    effects.advance(voyage)
  }

  expect effects.grains.is_empty() and effects.puffs.all(puff => puff.kind == :wake)
}
