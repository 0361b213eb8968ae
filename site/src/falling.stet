// The maker's room takes a change all at once, and the page then plays out its fall.
import ./changes { Change }
import ./frame { Frame }
import ./show

var in_the_air: Change? = none
var seconds = 0.0

pub action play_out(change: Change) {
  restart if running

  @in_the_air = change
  @seconds = 0.0
  began = await Window.next_frame()
  while @seconds < show.seconds_after(change) {
    now = await Window.next_frame()
    @seconds = (now - began) / 1000.0
  }

  @in_the_air = none
}

pub fn stop() {
  play_out.stop()
  @in_the_air = none
}

// Returns none once everything has landed.
pub fn frame() -> Frame? { show.frame_after(try @in_the_air, @seconds) }
