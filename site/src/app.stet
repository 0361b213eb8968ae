// A puzzle in which each cartwheel stores a quarter turn of dizziness, and the room then spins.
import ./levels { levels }
import ./play
import ./stage { Stage }
import ./wording

view Page() {
  <main class="dark">
    <header>
      <h1><em>"Dizzy"</em> " After Cartwheels"</h1>
    </header>
    <Brief/>
    <Stage/>
    <section class="panel" aria-label="Her next run"><NextRun/></section>
  </main>
}

view Brief() {
  <section class="brief">
    <hgroup>
      <p>"Room {play.level_index + 1} of {levels.size}"</p>
      <h2>{play.level.name}</h2>
    </hgroup>
    <dl class="score">
      <div><dt>"Runs"</dt><dd>"{play.game.runs}"</dd></div>
      <div><dt>"Par"</dt><dd>"{play.level.par}"</dd></div>
    </dl>
    <p class="tip">{play.level.tip}</p>
  </section>
}

view NextRun() {
  <div class="message" role="status">
    if play.replay is some(replay) {
      <h3>{wording.name_move(replay.run.move)}</h3>
      <p aria-hidden="true">{wording.narrate(replay.run, replay.beat)}</p>
    } else if play.is_won {
      <h3>"She got the {play.level.toy.name}!"</h3>
    } else if play.aimed_run is some(run) {
      <h3>
        {wording.name_move(run.move)}
        if play.was_refused { " is refused" }
      </h3>
      <p class.danger={run.refusal is not none}>{wording.describe(run)}</p>
    } else {
      <h3>"How many cartwheels?"</h3>
      <p>"Pick a number under the room to see where it leads."</p>
    }
  </div>
  if play.replay is not none { <button on.click={play.skip_replay()}>"Skip"</button> }
}
