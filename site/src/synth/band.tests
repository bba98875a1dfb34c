import ../arranging/arrangement { arrange }
import ../music/song { compose }
import ../music/timing { seconds_at }
import ../people/group { Group }
import ../people/helpers { quintet, without }
import ../people/singer { Strain, Year }
import ../story/playing { linked_career }
import ./listening { Vibrato, heard_pitch, heard_vibrato, loudness }
import ./score { score_of }

const rate = 24000.0

fn score_for(group: Group) -> Score { score_of(compose(2), group) }

// Plays from one tick to another, and returns the two channels added together.
fn heard(take band: Band, from: Int, to: Int) -> List<F64> {
  seconds = seconds_at(:doo_wop, to) - seconds_at(:doo_wop, from)
  var samples = List.filled(2 * (seconds * rate).to_int_clamped(0, 1_000_000), F32(0.0))
  band.fill(edit samples)
  List.filled_by(samples.size / 2, i => F64(samples[2 * i]) + F64(samples[2 * i + 1]))
}

fn band_at(score: Score, tick: Int, focus: Seat? = none) -> Band {
  Band(score, rate, from: seconds_at(:doo_wop, tick), focus: focus)
}

test "the tune that's heard is the tune that was arranged" {
  seat = each(0, 4)
  var score = score_for(Group { ..quintet(), lead: seat })
  score.hits = []
  for i in 0..5 {
    if i != seat { score.tracks[i].cues = [] }
  }

  tonic = if seat == 0 { 66 } else { 49 }
  for note in compose(2).lines[1].melody.notes {
    samples = heard(band_at(score, 64 + note.start), note.start, note.start + 2)
    pitch = heard_pitch(samples[2400..3600], rate)
    expect (pitch - F64(tonic + note.pitch)).abs() < 0.4
  }
}

test "an answer that nobody covers leaves only the drums" {
  bass_answer = 3 * 64 + 48
  full = heard(band_at(score_for(quintet()), bass_answer), 0, 12)
  empty = heard(band_at(score_for(without([3, 4])), bass_answer), 0, 12)
  expect loudness(full) > 0.09
  expect 0.0 < loudness(empty) < loudness(full) / 8.0
}

test "listening closely to one singer turns the others down" {
  (score, answer) = (score_for(quintet()), 48)
  usual = loudness(heard(band_at(score, answer), 0, 8))
  expect loudness(heard(band_at(score, answer, focus: 2), 0, 8)) > usual
  expect loudness(heard(band_at(score, answer, focus: 0), 0, 8)) < usual / 4.0
}

test "five singers showing off at once don't clip" {
  var group = quintet()
  for edit singer in group.singers { singer.ambition = "birth" }
  samples = heard(band_at(score_for(group), 32), 0, 16)
  expect samples.all(sample => sample.abs() < 1.8)
}

test "a headset that plays 8,000 samples a second gets no blast" {
  var band = Band(score_for(Group { ..quintet(), lead: 1 }), 8000.0)
  var samples = List.filled(2 * 8000 * 4, F32(0.0))
  band.fill(edit samples)
  expect 0.06 < loudness(samples.map(sample => F64(sample))) < 0.12
  expect samples.all(sample => F64(sample).abs() < 0.9)
}

test "each track has its singer's notes in order, and no two of them overlap" (
  seed: u16,
  group: Group,
) {
  song = compose(seed)
  arrangement = arrange(song, group)
  score = score_of(song, group)
  for seat, track in score.tracks {
    notes = arrangement.lines.flat_map(sung => sung.phrases[seat].notes)
    expect track.cues.map(cue => cue.pitch) == notes.map(note => F64(note.pitch))
    expect track.cues.all(cue => 0.0 < cue.start < cue.end < score.seconds)
    for i in 1..track.cues.size { expect track.cues[i - 1].end <= track.cues[i].start }
  }
}

test "the lead is louder than the backing, and a rival is quietest of all" {
  var group = quintet()
  group.set_bond(0, 3, :rivals, "today")
  levels = score_for(group).tracks.map(track => track.cues[0].level)
  expect levels[0] > levels[4] > levels[1] > 2.0 * levels[3] > 0.0
}

// How loud one singer is between two ticks, beside the whole band. Their sound is what the
// performance would lose without them.
fn share_of(score: Score, seat: Seat, from: Int, to: Int) -> F64 {
  var muted = copy score
  muted.tracks[seat].cues = []
  (all, others) = (heard(band_at(score, from), from, to), heard(band_at(muted, from), from, to))
  loudness(List.filled_by(all.size, i => all[i] - others[i])) / loudness(all)
}

test "Sal's runs and Odessa's harmony with Bernice can be heard, in every line" {
  career = linked_career("3-222")
  (group, odessa, bernice, sal) = (career.group_after(3), Seat(1), Seat(2), Seat(3))
  score = score_of(career.song, group)
  for line, sung in arrange(career.song, group).lines {
    run = 64 * line + (sung.flourish_start[sal] else panic("Sal has no run"))
    expect share_of(score, sal, run, run + 8) > 0.4
    expect sung.manners[odessa] == :following(bernice)
    expect share_of(score, odessa, 64 * line, 64 * line + 16) > 0.25
  }
}

test "Connie's hum can be heard in every line, though it's faint" {
  career = linked_career("6-2221")
  (group, connie, marlene) = (career.group_after(4), Seat(1), Seat(2))
  score = score_of(career.song, group)
  for line, sung in arrange(career.song, group).lines {
    expect sung.manners[connie] == :holding_back(marlene)
    expect 0.08 < share_of(score, connie, 64 * line + 8, 64 * line + 14) < 0.2
  }
}

test "both of two friends in the backing can be heard" {
  var group = quintet()
  group.set_bond(1, 2, :friends, "school")
  expect arrange(compose(2), group).lines[0].manners[1..3].list() == [:guiding, :following(1)]
  expect share_of(score_for(group), each(1, 2), 0, 16) > 0.25
}

// Bo's vibrato, once it has settled into the song's last note. A low pitch is the easiest to
// measure.
fn vibrato_in(year: Year, strain: Strain) -> Vibrato {
  var group = Group { ..without([0, 1, 2, 3]), lead: 4, year }
  group.singers[4].strain = strain

  // This takes the voice before the hall, whose echo blurs the pitch.
  var band = band_at(score_for(group), 4 * 64 + 20), samples = List.filled(48000, 0.0)
  for at in 0..samples.size by block_size {
    band.throats[4].sing(band.time + F64(at) / rate, edit samples[at..at + block_size])
  }

  heard_vibrato(samples[6000..], rate)
}

test "vibrato is plainly slower and wider after twenty years, and after overwork" {
  set_time_limit(120s)
  (fresh, worn) = match each("years", "overwork") {
    "years" => (vibrato_in(1962, 0), vibrato_in(1982, 0))
    else => (vibrato_in(1972, 0), vibrato_in(1972, 4))
  }

  expect 4.0 < worn.hertz < fresh.hertz - 0.2
  expect worn.width > fresh.width * 1.2 and fresh.width > 0.1
}
