// Chooses the key, and who stands at the front for each line.
import ../music/pitch { Range, octave }
import ../music/song { Line, Song, bridge_compass, compass }
import ../people/group { Group, Seat }
import ./casting { leader }

// The singer of a line's melody, and the pitch that they take as the tonic.
pub data Front { seat: Seat, tonic: Int }

// The tune sounds best this far below the top of a voice.
const headroom = 4

// Every tonic from which a singer has the whole tune.
fn tonics_for(range: Range) -> Range {
  proved require range.width() >= compass.width()

  Range { low: range.low - compass.low, high: range.high - compass.high }
}

// Whether a singer has the whole bridge in this key, in one octave or another.
spec fn reaches_bridge(range: Range, tonic: Int) -> Bool {
  any octaves in -2..=2 {
    range.has(tonic + octaves * 12 + bridge_compass.low)
      and range.has(tonic + octaves * 12 + bridge_compass.high)
  }
}

// However far apart two voices are, and however worn, one of the leader's keys suits the other.
proof fn some_key_suits_both(group: Group, lead: Seat, soloist: Seat) {
  spec tonics = tonics_for(group.range(lead))
  claim reaches_bridge(group.range(soloist), tonics.low)
    or reaches_bridge(group.range(soloist), tonics.low + 3)
  claim tonics.low + 3 <= tonics.high
}

// Puts the tune where it suits the leader, but moves it if that lets a soloist sing the bridge. If
// there's no leader, the others keep to the key that the missing one would have wanted.
pub fn choose_tonic(song: Song, group: Group) -> Int {
  claim if leader(group) is some(seat) {
    group.range(seat).has(result + compass.low) and group.range(seat).has(result + compass.high)
  }

  claim if group.soloist is some(seat) and group.is_present(seat) {
    every line in song.lines {
      if line.section == :bridge { reaches_bridge(group.range(seat), result) }
    }
  }

  tonics = tonics_for(group.range(leader(group) else group.lead))
  proof some_key_suits_both(group, leader(group) else group.lead, group.soloist else 0)
  tonics.best(tonic => {
    suits_soloist = song.lines.any(line => soloist_for(line, group, tonic) is not none)
    (tonic - (tonics.high - headroom)).abs() + (if suits_soloist { 0 } else { 100 })
  })
}

// A soloist may sing the bridge in another octave, but never in another key.
fn soloist_for(line: Line, group: Group, tonic: Int) -> Front? {
  claim if result is some(front) {
    line.section == :bridge
      and group.soloist == front.seat
      and group.is_present(front.seat)
      and line.melody.fits(group.range(front.seat), front.tonic)
      and (front.tonic - tonic) % 12 == 0
  }

  claim (result is not none)
    == (line.section == :bridge
      and group.soloist is some(seat)
      and group.is_present(seat)
      and reaches_bridge(group.range(seat), tonic))

  seat = try group.soloist
  if line.section != :bridge or not group.is_present(seat) { return none }
  for octaves in [0, 1, -1, 2, -2] {
    own_tonic = tonic + octaves * octave
    if line.melody.fits(group.range(seat), own_tonic) { return Front { seat, tonic: own_tonic } }
  }

  none
}

pub fn front_of(line: Line, group: Group, tonic: Int) -> Front? {
  usual = leader(group).map(seat => Front { seat, tonic })
  if group.soloist == leader(group) { return usual }
  if soloist_for(line, group, tonic) is some(solo) { solo } else { usual }
}
