import ./blueprint { Blueprint }
import ./design { Name }
import ./helpers { changed, made, tangle }
import ./levels { Toy, levels }

fn room_one() -> Design { Design(Blueprint.of(levels[0].start), :teddy) }

test "a link opens the room that was shared, with any name" (text: Text, toy: Toy, room: u8) {
  name = Name.of(text.first_bytes(30)) else "Zoë's #1 & <b>100%"
  design = Design { name, toy, layout: Blueprint.of(levels[room % 18].start) }
  fragment = fragment_for(design)
  expect is_for_a_room(fragment) and room_in(fragment).design == design
  expect fragment.bytes.all(c => c is 'a'..='z' | 'A'..='Z' | '0'..='9' | '-' | '_' | '.' | '=')
}

// Friends have these links, so later versions have to open them too.
test "a link from the first version opens" {
  fragment = "room=eyJuYW1lIjoiTXkgcm9vbSIsInRveSI6InRlZGR5IiwibGF5b3V0Ijp7InNpemUiOjcsImNoaWx"
    + "kIjpbMCwwXSwicGllY2VzIjpbWyJ0b3lfc2hlbGYiLDQsM10sWyJzb2ZhX2xlZnQiLDIsMF0sWyJib29"
    + "rcyIsMywyXSxbImN1c2hpb24iLDEsMF0sWyJjdXNoaW9uIiwzLDFdXX19.15b12b8d"
  expect room_in(fragment).design == room_one()
}

test "a link that's cut short anywhere is refused" {
  fragment = fragment_for(room_one())
  for size in 1..fragment.size {
    expect is_for_a_room(fragment[..size])
    expect room_in(fragment[..size]) fails :cut_short
  }
}

test "a link with any one character changed is refused" {
  fragment = fragment_for(room_one())
  for at in prefix.size..fragment.size {
    for other in ["A", "0", "é"].filter(other => other != fragment[at..=at]) {
      expect room_in("{fragment[..at]}{other}{fragment[at + 1..]}") fails _
    }
  }
}

test "a link whose checksum is right may still hold no design" {
  good = json.encode(room_one())
  text =
    each("", "null", good.replace("My room", "x".repeat(31)), good.replace("sofa_left", "piano"))
  body = codec.base64_url(text)
  expect room_in("room={body}.{checksum(body)}") fails :unreadable
}

fn send_and_open(layout: Blueprint) -> Playable { room_in(fragment_for(Design(layout, :duck))) }

test "a link to a room that the maker wouldn't share is refused, with the reason" {
  draft = Blueprint.of(changed(levels[0].start, "out C1"))
  expect send_and_open(draft) fails :unplayable(:draft(:out_of_reach))
  expect send_and_open(Blueprint.of(made(9, tangle))) fails :unplayable(:draft(:too_tangled))
  in_the_air = Blueprint { ..draft, pieces: draft.pieces + [(:cushion, 6, 4)] }
  expect send_and_open(in_the_air) fails :unplayable(:flawed(:not_at_rest))
  expect send_and_open(Blueprint { ..draft, size: 1000 }) fails :unplayable(:flawed(:wrong_size))
}

expect not is_for_a_room("") and not is_for_a_room("top")
