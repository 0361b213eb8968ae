// A strip of small pictures, which show where each quarter of a run leaves the furniture.
import ./play
import ./run { Run }
import ./show
import ./snapshot { Snapshot }

pub view Forecast(run: Run) {
  stills = show.stills(run)

  <ol class="forecast" class.single={stills.size == 1} class.long={stills.size > 4}>
    for index, still in stills key index {
      quarter = index + 1
      <li class.current={is_playing(quarter)} class.danger={still.culprit is not none}>
        <Snapshot decor={play.level.decor()} frame={still}/>
        "Quarter {quarter}"
      </li>
    }
  </ol>
}

fn is_playing(quarter: Int) -> Bool {
  beat = play.replay?.beat
  beat == :turn(quarter) or beat == :fall(quarter)
}
