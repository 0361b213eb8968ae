// How far the player has got in a room.
import icons { Icon }
import ./levels { Level }
import ./saved
import ./scores { most_stars }

pub view Progress(level: Level) {
  live runs = saved.game_in(level).runs

  <Stars count={saved.stars(level)}/>
  if @runs > 0 {
    <span class="try">"{@runs.with_noun("run", "runs")} so far"</span>
  }
}

pub view Stars(count: Int) {
  <span class="stars" role="img" aria-label={count.with_noun("star", "stars")}>
    for number in 1..=most_stars {
      <span class.earned={number <= count}><Icon name={icons.star}/></span>
    }
  </span>
}
