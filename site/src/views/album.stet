// The reunion album: its cover, its liner notes, and the decisions that led to it.
import ../drawing/head { Portrait }
import ../notes/liner_notes { Heading, liner_notes }
import ../notes/sentences { writers }
import ../notes/wording { listed }
import ../people/group { Group, seats }
import ../story/career { Career }
import ./notes { NoteList }

pub view Album(career: Career, concert: Group, on.hear: Int) {
  live notes = liner_notes(career.song, career.group_after(1), concert)

  <section class="album" aria-label="The reunion album">
    <div>
      <h2 id="liner-notes" tabindex="-1">"Liner notes"</h2>
      <p class="narration">{foreword(concert)}</p>
      for heading in Heading.all {
        under = @notes.filter(note => note.heading == heading)
        if not under.is_empty() {
          <h3>{heading.label}</h3>
          <NoteList notes={under}/>
        }
      }
    </div>
    <div>
      <h3>"How it happened"</h3>
      <ol class="history">
        for i, made in career.takes key i {
          <li>
            <button class="plain" on.click={on.hear(i + 1)}>
              <b>"{made.chapter.year}"</b>
              <span><small>{made.question}</small>" {made.choice.label}"</span>
            </button>
          </li>
        }
      </ol>
    </div>
  </section>
}

pub view Cover(title: Str, concert: Group) {
  <div class="cover">
    <p class="cover-group">{concert.name}</p>
    <div class="cover-faces">
      for seat in seats.sorted_by(seat => concert.spot(seat)) {
        if concert.is_present(seat) {
          <Portrait group={concert} seat={seat}/>
        } else {
          <span class="portrait missing"></span>
        }
      }
    </div>
    <p class="cover-title">{title}</p>
    <p class="cover-credit">
      "Last night at the Regal, 1982 · Words and music by {writers(concert)}"
    </p>
  </div>
}

fn turnout(concert: Group) -> Text {
  names = concert.present().map(seat => concert.name_of(seat))
  match names {
    [] => "You called five numbers, and nobody came."
    [only] => "You called five numbers, and only {only} came."
    [_, _, _, _, _] => "You called five numbers, and all five came."
    else => "You called five numbers, and {listed(names)} came."
  }
}

fn foreword(concert: Group) -> Text {
  "{turnout(concert)} The song is the one that was on the radio in 1962. Here is what twenty years have done to it."
}
