// A puzzle in which each cartwheel stores a quarter turn of dizziness, and the room then spins.
import ./levels { levels }
import ./play
import ./stage { Stage }
import ./panel { Panel }

view Page() {
  <main class="dark">
    <header>
      <h1><em>"Dizzy"</em> " After Cartwheels"</h1>
    </header>
    <Brief/>
    <Stage/>
    <Panel/>
  </main>
}

view Brief() {
  <section class="brief">
    <hgroup>
      <p>"Room {play.level_index + 1} of {levels.size}"</p>
      <h2>{play.level.name}</h2>
    </hgroup>
    <dl class="score">
      <div><dt>"Runs"</dt><dd>"{play.game.runs}"</dd></div>
      <div><dt>"Par"</dt><dd>"{play.level.par}"</dd></div>
    </dl>
    <p class="tip">{play.level.tip}</p>
  </section>
}
