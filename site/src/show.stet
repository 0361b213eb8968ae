// Spreads a run out in time, as beats that play one after another. The run is already decided, so
// nothing here can change the game.
import math { pi }
import ./changes { Change }
import ./frame { Figure, Frame, time_to_fall }
import ./run { Run }

// Cartwheels and quarters are counted from 1.
pub type Beat = cartwheel(Int) | wobble | turn(Int) | fall(Int)

// Long enough to see how things have landed, before the next quarter.
const rest_seconds = 0.3

pub fn beats(run: Run) -> List<Beat> {
  var all = List<Beat>()
  for number in 1..run.steps.size { all.push(:cartwheel(number)) }
  all.push(:wobble)
  for number in 1..run.quarters.size {
    all.push(:turn(number))
    all.push(:fall(number))
  }

  all
}

pub fn seconds_for(run: Run, beat: Beat) -> F64 {
  match beat {
    :cartwheel(_) => 0.55
    :wobble => 0.45
    :turn(_) => 0.65
    :fall(number) => {
      settling = falling(run, number, 0.0).time_to_settle()
      settling + time_to_fall(her_fall(run, number)) + rest_seconds
    }
  }
}

// `progress` goes from 0 to 1 over the beat.
pub fn frame_at(run: Run, beat: Beat, progress: F64) -> Frame {
  var frame = match beat {
    :cartwheel(number) => cartwheeling(run, number, progress)
    :wobble => turning(run, 1, 0.0)
    :turn(number) => turning(run, number, eased(progress))
    :fall(number) => falling(run, number, progress * seconds_for(run, beat))
  }

  stood_on = if beat is :cartwheel(number) { number } else { run.steps.size }
  frame.has_toy = run.steps[1..stood_on].any(step => step.can_reach_toy())
  frame
}

// A picture of the end of each quarter. If something would hit her, the last one shows that coming.
pub fn stills(run: Run) -> List<Frame> {
  var frames = List.filled_by(run.quarters.size - 1, i => {
    is_last = i + 1 == run.move.count
    Frame.still(run.quarters[i + 1], has_toy: run.gets_toy() and (is_last or run.passes_toy()))
  })

  if run.refusal is some(:hit(hit)) {
    var frame = Frame.falling(run.end(), run.move.way.room_spin, time_to_fall(max(hit.drop - 1, 0)))
    frame.child.mood = :scared
    frame.culprit = hit.index
    frames.push(frame)
  }

  frames
}

// A change in the maker, this long after it was made.
pub fn frame_after(change: Change, seconds: F64) -> Frame {
  var frame = Frame.during(change.fall, Figure.at(change.child, :ready), seconds)
  frame.bring_her_down(change.child.y - change.end.child.y)
  frame
}

pub fn seconds_after(change: Change) -> F64 {
  settling = frame_after(change, 0.0).time_to_settle()
  settling + time_to_fall(change.child.y - change.end.child.y) + rest_seconds
}

fn cartwheeling(run: Run, number: Int, progress: F64) -> Frame {
  Frame {
    room: run.landing().room,
    child: mid_cartwheel(run, number, progress),
    dizziness: F64(number - 1) + progress,
  }
}

// She rises early and drops late, which takes her round the corner of a step.
pub fn mid_cartwheel(run: Run, number: Int, progress: F64) -> Figure {
  (from, to) = (run.steps[number - 1].child, run.steps[number].child)
  height = if to.y > from.y { 1.0 - (1.0 - progress).powi(3) } else { progress.powi(4) }
  across = if to.y < from.y { 1.0 - (1.0 - progress).powi(2) } else { eased(progress) }
  Figure {
    x: F64(from.x) + F64(to.x - from.x) * across,
    y: F64(from.y) + F64(to.y - from.y) * height + 0.06 * (progress * pi).sin(),
    mood: :wheeling,
    spin: F64(run.move.way.her_spin.sign) * (progress + eased(progress)) / 2.0,
  }
}

fn turning(run: Run, number: Int, amount: F64) -> Frame {
  var frame = Frame.turning(run.quarters[number - 1], F64(run.move.way.room_spin.sign) * amount)
  frame.dizziness = F64(run.move.count - number + 1) - amount
  frame
}

fn falling(run: Run, number: Int, seconds: F64) -> Frame {
  var frame = Frame.falling(run.quarters[number - 1], run.move.way.room_spin, seconds)
  frame.bring_her_down(her_fall(run, number))
  frame.dizziness = F64(run.move.count - number)
  frame
}

fn her_fall(run: Run, number: Int) -> Int {
  run.quarters[number - 1].child.y - run.quarters[number].child.y
}

fn eased(progress: F64) -> F64 { progress * progress * (3.0 - 2.0 * progress) }
