// A room as the part of a link that follows the #, which is never sent to a server. That's "room=",
// the design's JSON in base64, a dot and a checksum.
import codec
import crc
import json
import ./design { Design, Playable, Unplayable }

const prefix = "room="
const checksum_digits = 8

pub type BadLink = cut_short | unreadable | unplayable(Unplayable)

pub fn fragment_for(design: Design) -> Text {
  body = codec.base64_url(json.encode(design))
  "{prefix}{body}.{checksum(body)}"
}

// Without this, a link with one wrong character might open some other room.
fn checksum(body: Str) -> Text { crc.crc32(0, body).hex(checksum_digits) }

// Any other fragment isn't meant as a room.
pub fn is_for_a_room(fragment: Str) -> Bool {
  not fragment.is_empty() and (fragment.starts_with(prefix) or prefix.starts_with(fragment))
}

fn design_in(fragment: Str) -> Design fails BadLink {
  rest = fragment.strip_prefix(prefix) else fail :cut_short
  (body, some(digits)) = rest.cut('.') else fail :cut_short
  if digits != checksum(body) {
    fail if digits.size < checksum_digits { :cut_short } else { :unreadable }
  }

  bytes = codec.from_base64_exact(body, codec.base64_url_safe) else fail :unreadable
  text = bytes.utf8() else fail :unreadable
  json.try_decode<Design>(text) else fail :unreadable
}

pub fn room_in(fragment: Str) -> Playable fails BadLink {
  claim if succeeds { result.design == design_in(fragment) }

  design = design_in(fragment)
  Playable(design) catch reason { fail :unplayable(reason) }
}

// A link opens exactly the room that was shared.
pub proof fn a_link_opens_its_room(design: Design) {
  claim design_in(fragment_for(design)) == design
}
