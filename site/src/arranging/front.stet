// Chooses the key, and who stands at the front for each line.
import ../music/pitch { Range, octave }
import ../music/song { Line, Song, bridge_compass, compass }
import ../people/group { Group, Seat }
import ./casting { leader }

// The singer of a line's melody, and the pitch that they take as the tonic.
pub data Front { seat: Seat, tonic: Int }

// The tune sounds best this far below the top of a voice.
const headroom = 4

// Every tonic from which a singer has the whole tune.
fn tonics_for(range: Range) -> Range {
  proved require range.width() >= compass.width()

  Range { low: range.low - compass.low, high: range.high - compass.high }
}

// Whether a singer has the whole bridge in this key, in one octave or another.
spec fn reaches_bridge(range: Range, tonic: Int) -> Bool {
  any octaves in -2..=2 {
    range.has(tonic + octaves * 12 + bridge_compass.low)
      and range.has(tonic + octaves * 12 + bridge_compass.high)
  }
}

// However far apart two voices are, and however worn, one of the leader's keys suits the other.
proof fn some_key_suits_both(group: Group, lead: Seat, soloist: Seat) {
  spec tonics = tonics_for(group.range(lead))
  claim reaches_bridge(group.range(soloist), tonics.low)
    or reaches_bridge(group.range(soloist), tonics.low + 3)
  claim tonics.low + 3 <= tonics.high
}

// Whether any leader has the tune's whole octave in this key, and any soloist has the bridge.
pub spec fn suits_front(song: Song, group: Group, tonic: Int) -> Bool {
  has_tune = if leader(group) is some(seat) {
    group.range(seat).low <= tonic + compass.low and tonic + compass.high <= group.range(seat).high
  }

  has_tune
    and if group.soloist is some(seat) and group.is_present(seat) {
      every line in song.lines {
        if line.section == :bridge { reaches_bridge(group.range(seat), tonic) }
      }
    }
}

// Whether the player may ask for this key. With no leader, the key stays.
pub fn is_open_key(song: Song, group: Group, tonic: Int) -> Bool {
  claim result == (leader(group) is not none and suits_front(song, group, tonic))

  seat = leader(group) else return false
  has_soloist = group.present_soloist() is not none
  tonics_for(group.range(seat)).has(tonic) and song.lines.all(line => {
    not has_soloist or line.section != :bridge or soloist_for(line, group, tonic) is not none
  })
}

pub table Direction | step: Int {
  lower             | -1
  higher            | 1
}

// The nearest key that the player may ask for, going one way from `from`.
pub fn next_key(song: Song, group: Group, from: Int, direction: Direction) -> Int? {
  claim if result is some(next) {
    is_open_key(song, group, next) and (next - from) * direction.step > 0
  }

  // No key is skipped, and the steps only run out when the keys do.
  claim every tonic: Int {
    if is_open_key(song, group, tonic) and (tonic - from) * direction.step > 0 {
      result is some(next) and (tonic - next) * direction.step >= 0
    }
  }

  tonics = tonics_for(group.range(try leader(group)))
  var nearest: Int? = none
  for tonic in tonics.low..=tonics.high {
    if not is_open_key(song, group, tonic) { continue }
    if direction == :higher and tonic > from { return tonic }
    if direction == :lower and tonic < from { nearest = tonic }
  }

  nearest
}

// The key with this one's name that the player may ask for, in whatever octave that is.
pub fn open_namesake(song: Song, group: Group, tonic: Int) -> Int? {
  claim every other: Int {
    (result == other) == (is_open_key(song, group, other) and (other - tonic) % 12 == 0)
  }

  // A voice has fewer than twelve keys, so only one of them can have this name.
  lowest = tonics_for(group.range(try leader(group))).low
  namesake = lowest + (tonic.floor_mod(octave) - lowest).floor_mod(octave)
  if is_open_key(song, group, namesake) { namesake } else { none }
}

pub fn choose_tonic(song: Song, group: Group) -> Int {
  claim suits_front(song, group, result)
  claim if group.sound_check.tonic is some(asked) and is_open_key(song, group, asked) {
    result == asked
  }

  if group.sound_check.tonic is some(asked) and is_open_key(song, group, asked) { return asked }
  their_tonic(song, group)
}

// Puts the tune where it suits the leader, but moves it if that lets a soloist sing the bridge. If
// there's no leader, the others keep to the key that the missing one would have wanted.
pub fn their_tonic(song: Song, group: Group) -> Int {
  claim suits_front(song, group, result)

  tonics = tonics_for(group.range(leader(group) else group.lead))
  proof some_key_suits_both(group, leader(group) else group.lead, group.soloist else 0)
  tonics.best(tonic => {
    suits_soloist = song.lines.any(line => soloist_for(line, group, tonic) is not none)
    (tonic - (tonics.high - headroom)).abs() + (if suits_soloist { 0 } else { 100 })
  })
}

// A soloist may sing the bridge in another octave, but never in another key.
fn soloist_for(line: Line, group: Group, tonic: Int) -> Front? {
  claim if result is some(front) {
    line.section == :bridge
      and group.soloist == front.seat
      and group.is_present(front.seat)
      and line.melody.fits(group.range(front.seat), front.tonic)
      and (front.tonic - tonic) % 12 == 0
  }

  claim (result is not none)
    == (line.section == :bridge
      and group.soloist is some(seat)
      and group.is_present(seat)
      and reaches_bridge(group.range(seat), tonic))

  if line.section != :bridge { return none }
  seat = try group.present_soloist()
  for octaves in [0, 1, -1, 2, -2] {
    own_tonic = tonic + octaves * octave
    if line.melody.fits(group.range(seat), own_tonic) { return Front { seat, tonic: own_tonic } }
  }

  none
}

pub fn front_of(line: Line, group: Group, tonic: Int) -> Front? {
  usual = leader(group).map(seat => Front { seat, tonic })
  if group.soloist == leader(group) { return usual }
  if soloist_for(line, group, tonic) is some(solo) { solo } else { usual }
}

// The soloist who had the bridge and wasn't the leader, if they're still there and now don't sing
// it.
pub fn ousted_soloist(before: Group, after: Group) -> Seat? {
  seat = try before.present_soloist()
  if leader(before) == seat { return none }
  singer = after.present_soloist() else leader(after)
  if after.is_present(seat) and singer != seat { seat } else { none }
}
