// One performance of the song: the stage, the words, the controls and the picture of the notes.
import icons { Icon }

import ../arranging/arrangement { Arrangement }
import ../drawing/roll { Roll }
import ../drawing/stage { Stage }
import ../music/phrase { line_ticks }
import ../music/pitch { key_name }
import ../music/song { Line, Song, line_names }
import ../music/timing { tick_at }
import ../people/group { Group }
import ../state/comparing
import ../state/playback
import ../state/player { Silence }
import ./compare { CompareButtons, CompareLabels }

// The children are the scenery.
pub view Performance(song: Song, group: Group, arrangement: Arrangement, children: view()) {
  live seconds = comparing.comparison?.moment(song, player.seconds) else player.seconds
  live playhead: F64? = if player.is_playing or player.seconds > 0.0 {
    min(tick_at(group.style, @seconds), F64(song.ticks()))
  } else {
    none
  }

  // The nudge keeps a rounding error from landing a jump at the end of the line before.
  live tick = @playhead.map(at => (at + 0.01).floor().to_int_clamped(-1, song.ticks()))
  live line = comparing.line else (max(@tick else 0, 0) / line_ticks)

  <section class="performance" aria-label="The performance">
    <Stage
      group={group}
      arrangement={arrangement}
      tick={if player.is_playing { @tick } else { none }}
      only_line={comparing.line}
    >
      children()
    </Stage>
    if comparing.comparison is not none and comparing.sides is some((first, second)) {
      <CompareLabels first={first} second={second} is_first={comparing.is_first_side}/>
    }
    <div class="transport">
      <button
        class="play"
        on.click={if player.is_playing { player.pause() } else { playback.resume() }}
      >
        if player.is_playing {
          <Icon name={icons.pause}/>"Pause"
        } else {
          <Icon name={icons.play}/>"Play"
        }
      </button>
      <Words
        line={song.lines[@line]}
        tick={(@tick else -1) - @line * line_ticks}
        is_sung={arrangement.lines[@line].front is not none}
      />
      <p class="key">"Key of {key_name(arrangement.tonic)}"</p>
    </div>
    if player.silence is some(reason) {
      <p class="silent" role="status">{silence_words(reason)}</p>
    }
    <div class="lines">
      for i, name in line_names key i {
        <button
          class="plain"
          aria-label="Play from the {name}"
          aria-current={@tick is not none and @line == i}
          on.click={playback.play_line(i)}
        >
          {name}
        </button>
      }
    </div>
    <Roll arrangement={arrangement} ticks={song.ticks()} playhead={@playhead} focus={player.focus}/>
    <ul class="legend">
      <li class="melody">"The tune"</li>
      <li class="backing">"Backing"</li>
      <li class="hummed">"Holding back"</li>
      <li class="gap">"Nobody sings"</li>
    </ul>
    if comparing.sides is not none { <CompareButtons/> }
  </section>
}

table silence_words(reason: Silence) -> Str {
  :unsupported => "This browser can't play the sound here, so they're miming."
  :not_loaded  => "The sound couldn't be loaded, so they're miming. Check your connection, and then play it again."
}

view Words(line: Line, tick: Int, is_sung: Bool) {
  <p class="words" class.unsung={not is_sung}>
    for i, note in line.melody.notes key i {
      <span class.sung={note.start <= tick}>
        {note.syllable.text.strip_suffix("-") else "{note.syllable.text} "}
      </span>
    }
  </p>
}
