// The rooms that the player has made or been sent, in the list of rooms.
import icons { Icon }
import widgets/dialog
import ./frame { Frame }
import ./opening
import ./progress { Progress }
import ./saved { MyRoom }
import ./snapshot { Snapshot }

pub view MyRooms(on.make, on.choose) {
  <div class="heading">
    <h3>"My rooms"</h3>
    <button class="primary" on.click={on.make()}><Icon name={icons.plus}/>"Make a room"</button>
  </div>
  if saved.my_rooms.is_empty() {
    <p class="none">"Rooms that you make, or open from a friend's link, go here."</p>
  }
  <ul class="my-rooms" tabindex="-1">
    for room in saved.my_rooms { <MyTile room={room} on.choose={on.choose()}/> }
  </ul>
}

view MyTile(room: MyRoom, on.choose) {
  fn choose() {
    opening.choose_made(room.id, room.design)
    on.choose()
  }

  fn open_in_maker() {
    opening.open_in_maker(room.id, room.design)
    on.choose()
  }

  (name, start) = (room.design.name, room.design.layout.start())
  is_current = opening.shown == :made(room.id)

  <li>
    <button class="plain" class.current={is_current} autofocus={is_current} on.click={choose()}>
      <Snapshot decor={room.design.decor()} frame={Frame.still(start)}/>
      <span class="name">{name}</span>
      if room.par is some(par) {
        <Progress level={room.design.to_level(start, par)}/>
      } else {
        <span class="draft">"Draft"</span>
      }
    </button>
    <button class="small" aria-label="Edit {name}" on.click={open_in_maker()}>"Edit"</button>
    <button class="small" aria-label="Delete {name}" on.click={ask_to_delete(room)}>
      "Delete"
    </button>
  </li>
}

action ask_to_delete(room: MyRoom) {
  skip if running

  question = "Delete “{room.design.name}”?"
  if not await dialog.confirm(
    question,
    detail: "This can't be undone.",
    accept: "Delete",
    is_destructive: true,
  ) {
    return
  }

  opening.delete(room.id)
}
