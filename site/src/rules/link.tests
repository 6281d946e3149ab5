import ./design { named }
import ./drawing { atoll, block, drawing_of, long_bar }
import ./grid { Cell }

fn atoll_text() -> Text { link_text(named("Île & <b>Co</b> #1", atoll())) }

test "a link holds the very cells and name that were drawn" (name: Text, cells: List<Cell>) {
  set_time_limit(120s)
  corners: List<Cell> = [10 * 128 + 45, 61 * 128 + 117]
  design = named(name, drawing_of(block(150).cells() + corners + cells[..min(cells.size, 600)]))
  text = link_text(design)
  expect design_in(text) == design
  expect text.bytes.all(c => c is 'a'..='z' | 'A'..='Z' | '0'..='9' | '-' | '_' | '.')
}

test "a link that's cut short anywhere, or has any one character changed, holds no job" {
  set_time_limit(120s)
  text = atoll_text()
  for at in 0..text.size {
    expect design_in(text[..at]) is none
    other = if text[at] == 'A' { "B" } else { "A" }
    expect design_in("{text[..at]}{other}{text[at + 1..]}") is none
  }
}

// A link with a good checksum, whatever it holds.
fn forged(bits: [u8], name: [u8]) -> Text {
  body = concat([bits, name])
  "job1-{codec.base64_url(body)}.{codec.hex(crc.crc32(0, body).be_bytes())}"
}

test "a link outside the limits or the field holds no job" {
  for (area, is_job) in [(0, false), (149, false), (150, true), (800, true), (801, false)] {
    expect (design_in(forged(block(area, width: 40).bits, "Block")) is not none) == is_job
  }

  bits = long_bar().bits
  expect design_in(forged(bits, "🌴".repeat(30))) is not none
  expect design_in(forged(bits, "W".repeat(31))) is none and design_in(forged(bits, "")) is none
  expect design_in(forged(bits, [0xff])) is none and design_in(forged(bits[..400], "")) is none

  // The last byte's fifth bit would be the first cell south of the field.
  expect design_in(forged(bits[..474] + [0x08], "Corner")) is not none
  expect design_in(forged(bits[..474] + [0x10], "Beyond")) is none
}

// This was worked out apart from the program, and stands for links that have already been sent.
test "a link of the first layout still opens" {
  sent = "job1-{"_".repeat(26)}8{"A".repeat(606)}E5vcnRo.9c3c8a15"
  expect design_in(sent) == named("North", block(160, west: 45, north: 10, width: 73))
}
