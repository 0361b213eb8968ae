// What a new room can start from.
import ./blueprint { Blueprint, narrowest, widest }
import ./design { Design }
import ./frame { Frame }
import ./levels { levels }
import ./opening
import ./saved
import ./snapshot { Snapshot }

pub view Starts(on.begin) {
  fn begin(design: Design) {
    opening.begin(design)
    on.begin()
  }

  <h3>"Start with an empty room"</h3>
  <div class="rooms">
    for size in narrowest..=widest {
      <Start
        label="{size} squares wide"
        design={Design(Blueprint.empty(size), :teddy)}
        is_first={size == narrowest}
        on.choose={begin(value)}
      />
    }
  </div>
  <h3>"Or copy a room"</h3>
  <div class="rooms">
    for room in saved.my_rooms {
      <Start
        label="Copy {room.design.name}"
        design={Design(room.design.layout, room.design.toy)}
        on.choose={begin(value)}
      />
    }
    for index, level in levels key index {
      <Start
        label="Copy {index + 1}. {level.name}"
        design={Design(Blueprint.of(level.start), level.toy)}
        on.choose={begin(value)}
      />
    }
  </div>
}

view Start(label: Str, design: Design, is_first: Bool = false, on.choose: Design) {
  <button class="plain" autofocus={is_first} on.click={on.choose(design)}>
    <Snapshot decor={design.decor()} frame={Frame.still(design.layout.start())}/>
    <span class="name">{label}</span>
  </button>
}
