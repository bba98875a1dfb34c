// Lyrics are written with the sound of each vowel, as in "win-:ih dows:oh", so they can be sung.

// These are the vowels of beet, bit, bet, bat, father, saw, but, boot and bird, then the glides of
// day, night, go and town, and last a hum.
pub type Vowel = ee | ih | eh | aa | ah | aw | uh | oo | er | ay | eye | oh | ow | mm

// The text ends in a hyphen if its word goes on. It's empty if a vowel is carried to a new pitch.
pub data Syllable { text: Text, vowel: Vowel }

pub fn syllables(line: Str) -> List<Syllable> {
  line.words().list().map(word => {
    (text, sound) = word.cut(':')
    vowel = Vowel.from_name(sound else "") else panic("a syllable has no vowel")
    Syllable { text, vowel }
  })
}

expect syllables("all:aw the:uh win-:ih dows:oh").map(syllable => syllable.text)
  == ["all", "the", "win-", "dows"]

expect syllables("night:eye") == [Syllable { text: "night", vowel: :eye }]
