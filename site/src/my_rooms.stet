// The rooms that the player has made or been sent, in the list of rooms.
import icons { Icon }
import widgets/dialog
import ./design { Playable }
import ./frame { Frame }
import ./making
import ./picker { Progress }
import ./play
import ./saved { MyRoom }
import ./snapshot { Snapshot }

pub view MyRooms(on.make, on.choose) {
  <div class="heading">
    <h3>"My rooms"</h3>
    <button class="primary" on.click={on.make()}><Icon name={icons.plus}/>"Make a room"</button>
  </div>
  if saved.my_rooms.is_empty() {
    <p class="none">"Rooms that you make, or open from a friend's link, go here."</p>
  }
  <ul class="my-rooms" tabindex="-1">
    for room in saved.my_rooms { <MyTile room={room} on.choose={on.choose()}/> }
  </ul>
}

fn is_shown(id: Str) -> Bool {
  if making.is_open { making.is_editing(id) } else { play.made?.id == id }
}

view MyTile(room: MyRoom, on.choose) {
  fn open_in_maker() {
    making.open(room.id, room.design)
    on.choose()
  }

  fn open_to_play() {
    playable = Playable(room.design) catch _ { return open_in_maker() }
    making.leave()

    // As with the 18, the open room is left alone.
    if play.made == play.MadeRoom { id: room.id, room: playable } and play.is_as_kept() {
      play.remember_room()
    } else {
      play.open_made(room.id, playable)
    }

    on.choose()
  }

  (name, start) = (room.design.name, room.design.layout.start())
  is_current = is_shown(room.id)

  <li>
    <button
      class="plain"
      class.current={is_current}
      autofocus={is_current}
      on.click={open_to_play()}
    >
      <Snapshot decor={room.design.decor()} frame={Frame.still(start)}/>
      <span class="name">{name}</span>
      if room.par is some(par) {
        <Progress level={room.design.to_level(start, par)}/>
      } else {
        <span class="draft">"Draft"</span>
      }
    </button>
    <button class="small" aria-label="Edit {name}" on.click={open_in_maker()}>"Edit"</button>
    <button class="small" aria-label="Delete {name}" on.click={ask_to_delete(room)}>
      "Delete"
    </button>
  </li>
}

action ask_to_delete(room: MyRoom) {
  skip if running

  question = "Delete “{room.design.name}”?"
  if not await dialog.confirm(
    question,
    detail: "This can't be undone.",
    accept: "Delete",
    is_destructive: true,
  ) {
    return
  }

  saved.forget_room(room.id)

  // Whichever room then comes into play is the last played, so none is opened behind the maker.
  if not is_shown(room.id) { return }
  making.leave()

  // The room that was behind the maker may have been edited or deleted since it was opened.
  if play.made is some(made) { play.open_as_kept(made.id) } else { play.remember_room() }
}
