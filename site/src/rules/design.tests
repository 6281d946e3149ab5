import ./drawing { block }

pub fn named(name: Str, drawing: Drawing) -> Design {
  design_of(name_from(name), drawing) else panic("that's outside the limits")
}

fn tide_for(area: Size) -> Int? {
  design_of("Block", block(area, width: 40)).map(design => tide_seconds(design.drawing.area()))
}

test tide_for {
  0   => none
  149 => none
  150 => 110
  300 => 150
  301 => 160
  800 => 300
  801 => none
}

test name_from {
  ""                                => "My island"
  " \u{a0}\u{3000}"                 => "My island"
  "  Long Bar "                     => "Long Bar"
  "Île & <b>Co</b> #1"              => "Île & <b>Co</b> #1"
  "1234567890123456789012345678901" => "123456789012345678901234567890"
}

expect name_from("🌴".repeat(30)) == "🌴".repeat(30)
