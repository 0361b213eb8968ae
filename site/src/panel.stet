// The panel beside the room, which says what's happening or what would.
import icons { Icon }
import widgets/shortcuts { KeyCaps }
import ./forecast { Forecast }
import ./play
import ./victory { Victory }
import ./wording

pub view Panel() {
  <section class="panel" aria-label="Her next run">
    <div class="message" role="status"><Message/></div>
    if play.replay is some(replay) {
      <Forecast run={replay.run}/>
      <button on.click={play.skip_replay()}>"Skip"</button>
    } else if play.aimed_run is some(run) {
      <Forecast run={run}/>
      if run.refusal is none {
        <p class="prompt for-mouse">"Click the gold number to go."</p>
      }
    } else if play.is_won {
      <Victory/>
    } else {
      <Rules/>
    }
  </section>
}

view Message() {
  if play.replay is some(replay) {
    <h3>{wording.name_move(replay.run.move)}</h3>
    <p aria-hidden="true">{wording.narrate(replay.run, replay.beat)}</p>
  } else if play.is_won {
    <h3>"She got the {play.level.toy.name}!"</h3>
    <p>{wording.compare_with_par(play.game.runs, play.level.par)}</p>
  } else if play.aimed_run is some(run) {
    <h3>
      {wording.name_move(run.move)}
      if play.remark == :refused { ": refused!" }
    </h3>
    <p class.danger={run.refusal is not none}>{wording.describe(run)}</p>
    if play.remark == :hinted and play.solution is some(moves) {
      <p class="hint">"Hint: this way, the toy is {moves.size.with_noun("run", "runs")} away."</p>
    }
  } else if play.runs_to_undo is some(count) {
    <h3>"She's stuck"</h3>
    <p>{wording.advise_undo(count, play.level.toy)}</p>
  } else {
    <h3>"How many cartwheels?"</h3>
    <p>"Pick a number under the room."</p>
  }
}

view Rules() {
  <ul class="rules">
    <li>
      <Icon name={icons.person_standing}/>
      "Each cartwheel takes her one square along, and stores a quarter turn of dizziness."
    </li>
    <li>
      <Icon name={icons.rotate_ccw}/>
      "When she stops, she stays put while the room spins the other way by that much."
    </li>
    <li>
      <Icon name={icons.sofa}/>
      "The furniture falls at every quarter. Tumble it into steps, but never onto her."
    </li>
    <li>
      <Icon name={icons.star}/>
      "Get her beside the toy's shelf, or on top of it, in as few runs as you can."
    </li>
  </ul>
  <p class="keys for-mouse">
    <KeyCaps keys="left"/> <KeyCaps keys="right"/> " to aim, and " <KeyCaps keys="enter"/> " to go"
  </p>
}
