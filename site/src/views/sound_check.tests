import ../arranging/front { choose_tonic }
import ../story/career { Career }
import ../story/playing { move_key, random_stages }

// The present key, and each that Lower or Higher would step to.
fn keys_in_reach(career: Career) -> List<Int> {
  var keys = [choose_tonic(career.song, career.latest())].list()
  for direction in Direction.all {
    var stepping = copy career
    for _ in 0..12 {
      move_key(edit stepping, direction, 1)
      keys.push(choose_tonic(career.song, stepping.latest()))
    }
  }

  keys
}

table distance_words(semitones: Int) -> Str {
  12   => "an octave higher"
  24   => "two octaves higher"
  -12  => "an octave lower"
  -24  => "two octaves lower"
  else => "further than any two voices' keys"
}

test "whatever last time's key was, its refusal tells of just the key of that name that's in reach" {
  set_time_limit(120s)
  for career in random_stages(each(0..20), is_meddling: true)[1..] {
    keys = keys_in_reach(career)

    // These go from the lowest key of any bass to the highest of any soprano.
    for tonic in 40..=74 {
      omission = omissions(career, SoundCheck { tonic }).first() else continue
      (reason, addition) = omission_words(career.latest(), omission).cut_text(". ")
      namesake = keys.first_where(other => key_name(other) == key_name(tonic))
      if namesake is some(other) and not reason.contains("nobody has the top line") {
        expect addition
          == "The {key_name(tonic)} that's in reach is {distance_words(other - tonic)}."
      } else {
        expect addition is none
      }
    }
  }
}
