// The part of a link that holds a job, which goes after the `#`.
import codec
import crc
import ./design { Design, Name, design_of }
import ./drawing { Drawing, byte_count }

// Links last as long as people keep them, so another layout will need another prefix.
const prefix = "job1-"

// The outline's bits and the name are followed by their checksum, which a damaged link fails.
pub fn link_text(design: Design) -> Text {
  body = concat([design.drawing.bits, design.name])
  "{prefix}{codec.base64_url(body)}.{codec.hex(crc.crc32(0, body).be_bytes())}"
}

pub fn design_in(text: Str) -> Design? {
  // Only a job's whole link opens it.
  claim if result is some(design) { text == link_text(design) }

  (encoded, _) = (try text.strip_prefix(prefix)).cut('.')
  body = try codec.from_base64_exact(encoded, codec.base64_url_safe)
  if body.size < byte_count { return none }
  drawing = try Drawing.from_bits(body[..byte_count])
  design = try design_of(try Name.of(Text(try body[byte_count..].utf8())), drawing)
  if link_text(design) == text { design } else { none }
}

pub proof fn opens_its_job(design: Design) { claim design_in(link_text(design)) == design }

pub proof fn cut_short_opens_nothing(design: Design, text: Str) {
  require link_text(design).starts_with(text) and text.size < link_text(design).size
  claim design_in(text) is none
}
