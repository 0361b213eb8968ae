// The rooms that the player has made or been sent, in the list of rooms.
import icons { Icon }
import widgets/dialog
import ./frame { Frame }
import ./making
import ./saved { MyRoom }
import ./snapshot { Snapshot }

pub view MyRooms(on.make, on.choose) {
  <div class="heading">
    <h3>"My rooms"</h3>
    <button class="primary" on.click={on.make()}><Icon name={icons.plus}/>"Make a room"</button>
  </div>
  if saved.my_rooms.is_empty() {
    <p class="none">"Rooms that you make, or open from a friend's link, go here."</p>
  }
  <ul class="my-rooms" tabindex="-1">
    for room in saved.my_rooms { <MyTile room={room} on.choose={on.choose()}/> }
  </ul>
}

view MyTile(room: MyRoom, on.choose) {
  fn open_in_maker() {
    making.open(room.id, room.design)
    on.choose()
  }

  name = room.design.name
  is_current = making.is_editing(room.id)

  <li>
    <button
      class="plain"
      class.current={is_current}
      autofocus={is_current}
      on.click={open_in_maker()}
    >
      <Snapshot decor={room.design.decor()} frame={Frame.still(room.design.layout.start())}/>
      <span class="name">{name}</span>
      if room.par is none { <span class="draft">"Draft"</span> }
    </button>
    <button class="small" aria-label="Edit {name}" on.click={open_in_maker()}>"Edit"</button>
    <button class="small" aria-label="Delete {name}" on.click={ask_to_delete(room)}>
      "Delete"
    </button>
  </li>
}

action ask_to_delete(room: MyRoom) {
  skip if running

  question = "Delete “{room.design.name}”?"
  if not await dialog.confirm(
    question,
    detail: "This can't be undone.",
    accept: "Delete",
    is_destructive: true,
  ) {
    return
  }

  saved.forget_room(room.id)
  if making.is_editing(room.id) { making.leave() }
}
