// Starts the song that's on the screen.
import ../music/phrase { line_ticks }
import ../music/timing { seconds_at }
import ../synth/score { Score, score_of }
import ./comparing
import ./game
import ./player
import ./screen

pub fn score() -> Score { score_of(game.career.song, screen.group) }

pub fn play(from: F64 = 0.0) {
  comparing.forget()
  player.play(score(), from: from)
}

pub fn play_line(line: Int) {
  play(from: seconds_at(screen.group.style, line * line_ticks))
}

// Goes on from where the player has got to, in the song or in a comparison.
pub fn resume() {
  both = comparing.comparison else return play(from: player.seconds)
  comparing.play(both.line, from: player.seconds)
}

pub fn hear_take(count: Int) {
  screen.show_take(count)
  play()
}
