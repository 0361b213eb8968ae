// A puzzle in which each cartwheel stores a quarter turn of dizziness, and the room then spins.
import router
import widgets/dialog
import widgets/toasts
import widgets/tooltips
import ./controls { PlayButtons, press_key }
import ./game { Game }
import ./levels { levels }
import ./made_buttons { MadeButtons }
import ./maker { Maker }
import ./making
import ./opening
import ./panel { Panel }
import ./picker { Picker }
import ./play
import ./saved
import ./scores { Scores }
import ./sharing
import ./sound
import ./stage { Stage }

// No handler takes a run without first seeing that the last one has played out.
claim before Game.play(_, _) { play.is_playing_out returned false }

// A score is only saved for a run that has just won, with the runs that the game counted.
claim before saved.record_win(_, runs) {
  any Game.play(game, _) returned some(_) { game.has_toy and game.runs == runs }
}

// Nor is that number changed on its way to the scores, or recorded by any other route.
claim before Scores.record(_, _, runs) {
  any Game.play(game, _) returned some(_) { game.has_toy and game.runs == runs }
}

// A link may come as the page opens, or be pasted over its address later.
task open_room {
  run while not saved.is_loading
  restart on router.fragment()

  sharing.open_link(router.fragment())
  if play.is_ready { return }

  // Refusing a link and resuming a room can each take a long search, so the browser gets a turn in
  // between. It can't depend on the refusal, since taking the link out restarts this task.
  await sleep(0s)
  opening.resume()
}

view Page() {
  <main
    class="dark"
    class.making={making.is_open}
    on.keydown={if making.is_open { maker.press_key(event) } else { press_key(event) }}
  >
    if play.is_ready {
      <header>
        <h1><em>"Dizzy"</em> " After Cartwheels"</h1>
        <sound.Switch/>
        <Picker/>
      </header>
      if making.is_open {
        <Maker/>
      } else {
        <Brief/>
        <Stage/>
        <Panel/>
        <PlayButtons/>
      }
    }
    <sharing.ShareDialog/>
    <dialog.ConfirmDialog/>
    <toasts.ToastList/>
    <tooltips.Tooltips/>
  </main>
}

view Brief() {
  <section class="brief">
    <hgroup>
      <p>
        match play.room {
          :built_in(index) => "Room {index + 1} of {levels.size}"
          :made(_) => "My rooms"
        }
      </p>
      <h2 class.long={play.level.name.char_count() > 18}>{play.level.name}</h2>
    </hgroup>
    <dl class="score">
      <div><dt>"Runs"</dt><dd>"{play.game.runs}"</dd></div>
      <div><dt>"Par"</dt><dd>"{play.level.par}"</dd></div>
    </dl>
    if play.room is :made(made) {
      // After a win, these are in the panel.
      <div class="tip">
        if not play.is_won { <MadeButtons made={made}/> }
      </div>
    } else {
      <p class="tip">{play.level.tip}</p>
    }
  </section>
}
