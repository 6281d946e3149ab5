import vectors { vec2 }
import ./grid { columns }

const middle = 30 * columns + 60

test "only new land above high water counts, and a little overspill is forgiven" {
  var seabed = Seabed(_ => 0, cell => if cell == 7 { 900 } else { -100 })
  site = Site(:shapes([:disc(vec2(60.5, 30.5), 1.2)]), seabed, 150)
  expect site.survey(seabed) == Survey { area: 5, filled: 0, spilled: 0 }

  seabed.add(middle, 151)
  seabed.add(middle - 1, 400)
  seabed.add(middle + 1, 150)
  seabed.add(middle + 2, 151)
  seabed.add(middle + 3, 151)
  expect site.survey(seabed) == Survey { area: 5, filled: 2, spilled: 1 }
}

fn stars_of(filled: Size, spilled: Size) -> Int { Survey { area: 1000, filled, spilled }.stars() }

test stars_of {
  599, 0   => 0
  600, 900 => 1
  899, 0   => 1
  900, 51  => 2
  900, 50  => 3
}
