// The list of rooms to choose from.
import icons { Icon }
import widgets/dialog
import ./frame { Frame }
import ./levels { levels }
import ./my_rooms { MyRooms }
import ./opening
import ./progress { Progress }
import ./saved
import ./scores { most_stars }
import ./snapshot { Snapshot }
import ./starts { Starts }

pub view Picker() {
  var is_open = false
  var is_starting = false

  fn close() {
    @is_open = false
    @is_starting = false
  }

  fn choose(index: Int) {
    close()
    opening.choose(:built_in(index))
  }

  <button class="icon" aria-label="Rooms" data-tip="Choose a room" on.click={@is_open = true}>
    <Icon name={icons.layout_grid}/>
  </button>
  if @is_open {
    <dialog.Dialog class="picker" aria-label="Playrooms" on.close={close()}>
      <header>
        if @is_starting {
          <h2>"Make a room"</h2>
        } else {
          <h2>"Playrooms"</h2>
          <p>"{saved.total_stars} of {levels.size * most_stars} stars"</p>
        }
        <button class="icon" aria-label="Close" on.click={close()}><Icon name={icons.x}/></button>
      </header>
      if @is_starting {
        <Starts on.begin={close()}/>
      } else {
        <MyRooms on.make={@is_starting = true} on.choose={close()}/>
        <h3>"The {levels.size} playrooms"</h3>
        <div class="rooms">
          for index in 0..levels.size { <Tile index={index} on.choose={choose(index)}/> }
        </div>
      }
    </dialog.Dialog>
  }
}

view Tile(index: Int, on.choose) {
  level = levels[index]
  is_current = opening.shown == :built_in(index)

  <button class="plain" class.current={is_current} autofocus={is_current} on.click={on.choose()}>
    <Snapshot decor={level.decor()} frame={Frame.still(level.start)}/>
    <span class="name">"{index + 1}. {level.name}"</span>
    <Progress level={level}/>
  </button>
}
