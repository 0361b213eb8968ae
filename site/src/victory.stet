// What the panel shows once she has the toy.
import ./levels { levels }
import ./made_buttons { MadeButtons }
import ./opening
import ./play
import ./progress { Stars }
import ./saved
import ./scores { most_stars, stars_for }
import ./sound
import ./tunes

pub view Victory() {
  task cheer { sound.play(tunes.fanfare) }

  <div class="victory">
    <Stars count={stars_for(play.game.runs, play.level.par)}/>
    match play.room {
      :built_in(index) => <WayOn solved={index}/>
      :made(made) => <MadeButtons made={made}/>
    }
  </div>
}

view WayOn(solved: Int) {
  // The rooms in order, going on from this one and round to it again.
  live coming_up = List.filled_by(levels.size, i => (solved + 1 + i) % levels.size)
  live next_unsolved = @coming_up.first_where(i => saved.stars(levels[i]) == 0)
  live next_to_better = @coming_up.first_where(i => saved.stars(levels[i]) < most_stars)

  if @next_unsolved is none { <h3>"That's every toy in the house!"</h3> }
  <p>"You have {saved.total_stars} of {levels.size * most_stars} stars."</p>
  if @next_unsolved is some(index) {
    <Onward index={index} label="Next room"/>
  } else if @next_to_better is some(index) {
    <Onward index={index} label="Try for more stars"/>
  } else {
    <Onward index={@coming_up[0]} label="Keep cartwheeling"/>
  }
}

view Onward(index: Int, label: Str) {
  <button class="primary" autofocus on.click={opening.open(:built_in(index))}>{label}</button>
}
