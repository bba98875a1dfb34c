// What one voice sings during one line of the song. The type keeps two of the page's rules.
import ./pitch { Range }
import ./syllable { Syllable }

// Time is counted in ticks, which are sixteenth notes, from the start of the line.
pub const beat_ticks = 4
pub const bar_ticks = 16
pub const line_ticks = 64

pub data Note { start: Int, end: Int, pitch: Int, syllable: Syllable }
  where 0 <= start < end <= line_ticks

pub fn Note.is_sounding(self, tick: Int) -> Bool { @start <= tick < @end }

pub type Phrase { pub readonly range: Range, pub readonly notes: List<Note> }
  // No note is outside the range.
  claim every note in @notes { @range.has(note.pitch) }
  // Each note has ended before any later one starts.
  claim every later in 0..@notes.size {
    every earlier in 0..later { @notes[earlier].end <= @notes[later].start }
  }

pub fn Phrase.new(range: Range) -> Phrase { Phrase { range, notes: [] } }

// The tick at which the voice comes in, or the end of the line if it never does.
pub spec fn Phrase.entry(self) -> Int { @notes.first()?.start else line_ticks }

pub spec fn Phrase.is_over_by(self, tick: Int) -> Bool {
  every note in @notes { note.end <= tick }
}

// Sings a note. As in a real throat, that cuts off whatever was to be sung from then on.
pub fn Phrase.sing(edit self, take note: Note) {
  proved require @range.has(note.pitch)
  claim @range == old @range and @notes.last() == old note
  claim @entry() == min((old self).entry(), old note.start) and @is_over_by(old note.end)

  @stop_at(note.start)
  @notes.push(note)
}

fn Phrase.stop_at(edit self, tick: Int) {
  claim @range == old @range
  claim every note in @notes { note.end <= tick }
  claim if (old self).entry() < tick { @entry() == (old self).entry() } else { @notes.is_empty() }

  while @notes.last() is some(last) and last.start >= tick { _ = @notes.pop() }
  if @notes.last() is some(last) and last.end > tick { @notes[@notes.size - 1].end = tick }
}

// Whether `sung` is `tune` note for note, with the same words and rhythm, `shift` semitones higher.
pub spec fn is_transposed(sung: [Note], tune: [Note], shift: Int) -> Bool {
  sung.size == tune.size and every i in 0..tune.size {
    sung[i].pitch == tune[i].pitch + shift
      and sung[i].syllable == tune[i].syllable
      and sung[i].start == tune[i].start
      and sung[i].end == tune[i].end
  }
}

pub fn Phrase.fits(self, range: Range, shift: Int) -> Bool {
  range.has(@range.low + shift) and range.has(@range.high + shift)
}

pub fn Phrase.transposed(self, range: Range, shift: Int) -> Phrase {
  proved require @fits(range, shift)
  claim result.range == range and is_transposed(result.notes, @notes, shift)

  Phrase { range, notes: @notes.map(note => Note { ..note, pitch: note.pitch + shift }) }
}

pub fn Phrase.note_at(self, tick: Int) -> Note? {
  @notes.first_where(note => note.is_sounding(tick))
}

// Sings whichever pitch of the range costs least.
pub fn Phrase.sing_best(
  edit self,
  start: Int,
  end: Int,
  syllable: Syllable,
  cost: pure fn(Int) -> Int,
) {
  claim @range == old @range
  claim @entry() == min((old self).entry(), start) and @is_over_by(end)
  claim @notes.last()?.start == start

  @sing(Note { start, end, pitch: @range.best(cost), syllable })
}
