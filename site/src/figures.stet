// How the page writes its numbers.

pub fn clock(seconds: Int) -> Text { "{seconds / 60}:{(seconds % 60).zero_pad(2)}" }

pub fn meters(centimeters: Int) -> Text {
  sign = if centimeters < 0 { "−" } else { "" }
  "{sign}{centimeters.abs() / 100}.{(centimeters.abs() % 100).zero_pad(2)} m"
}

test clock {
  150 => "2:30"
  9   => "0:09"
}

test meters {
  205 => "2.05 m"
  -3  => "−0.03 m"
}
