// Reads back what the page shows of one career, and compares it with answers worked out by hand.
//
// Seed 5 has Teddy (a tenor), Gloria (soprano), Marlene (alto), Hollis (baritone) and Eugene
// (bass). Marlene is given the top line, the credit and the camera. Teddy walks out in 1965, and
// Eugene in 1967. Gloria quits in 1969, and Marlene sings through her illness in 1972.
import test_tabs { BrowserTab, css, wait }

import ./helpers { choose, hearts, hints, open_link, peak }

with test_tabs

fn singing(tab: BrowserTab) -> List<Text> {
  names: List<Text> = ["Teddy", "Gloria", "Marlene", "Hollis", "Eugene"]
  names.filter(name => tab.count(css("[data-singer={name}] .mouth")) == 1)
}

test "the cards give each singer's part, range, goodwill and grudges" {
  tab = open_link("5-212")
  expect tab.texts(css(".singer h3")) == ["Gloria", "Teddy", "Marlene", "Hollis", "Eugene"]
  expect tab.texts(css(".job")) == [
    "high harmony",
    "walked out after the television show in 1965",
    "top line",
    "low harmony",
    "bass part",
  ]
  expect tab.texts(css(".reach")) == ["A3 to G5", "B2 to A4", "E3 to D5", "G2 to F4", "E♭2 to D♭4"]
  expect hearts(tab) == [0, 4, 6, 3, 2]
  expect tab.texts(css(".singer.seat-2 li")) == ["Close to Gloria", "Can't stand Teddy and Eugene"]
  expect tab.texts(css(".singer.seat-4 li"))
    == ["Can't stand Marlene", "Hasn't forgiven the credit in 1963"]
}

test "ten years and ninety dates take six semitones off Marlene, and off the key" {
  tab = open_link("5-212120")
  expect tab.texts(css(".singer.seat-2 .reach")) == ["E♭3 to A♭4"]
  expect tab.attribute(css(".singer.seat-2 .now"), "width") == "17"
  expect tab.attribute(css(".singer.seat-2 .young"), "width") == "22"
  expect tab.texts(css(".key")) == ["Key of A"]
}

test "a scene shows the singers at its own date, before anything is decided" {
  tab = open_link("5-21212")
  expect tab.texts(css(".singer.seat-2 .reach")) == ["E3 to D♭5"]
  tab.click("On to 1972")
  expect tab.texts(css(".singer.seat-2 .reach")) == ["E♭3 to C5"]
  expect tab.texts(css(".speeches b")) == ["Marlene", "Hollis"]
}

test "the picture of the notes has the tune in the lead's color, and a box for each lost answer" {
  tab = open_link("5-212")
  expect tab.texts(css(".key")) == ["Key of E♭"]
  expect tab.count(css(".roll .melody.seat-2 path")) == 39 and tab.count(css(".roll .melody")) == 5

  // The tune starts on G4 and goes up to A♭4, which are 17 and 16 semitones below the top edge.
  first_line = ".roll-line:first-child .melody"
  expect tab.attribute(css("{first_line} path:nth-child(1)"), "d") == "M0 17h5.7"
  expect tab.attribute(css("{first_line} path:nth-child(2)"), "d") == "M6 16h1.7"
  expect tab.count(css(".roll .hummed.seat-4")) == 5 and tab.count(css(".roll .seat-0 path")) == 0
  expect tab.count(css(".roll .gap")) == 0

  tab.visit("/?career=5-21212")
  expect [1, 2, 3, 4].map(line => tab.count(css(".roll-line:nth-child({line}) .gap")))
    == [1, 0, 1, 1]
}

test "mouths, poses and words follow the music" {
  set_time_limit(120s)
  tab = open_link("5-212")
  tab.set_frame_rate(5)
  tab.click("Play from the second line")

  // A beat is 0.45 s, so this is in the line's third bar, during its long note and the flourish.
  wait(4400ms)
  expect tab.texts(css(".words")) == ["I keep turning round and you're not there"]
  expect tab.count(css(".words .sung")) == 9
  expect singing(tab) == ["Gloria", "Marlene", "Hollis"]
  expect tab.count(css("[data-singer=Hollis] .pose-soaring")) == 1
  expect tab.count(css("[data-singer=Eugene] .pose-arms_folded")) == 1
  expect tab.count(css("[data-singer=Gloria] .pose-embracing")) == 1
  expect tab.count(css("[data-singer=Teddy] .figure")) == 0

  // The fourth bar belongs to the low harmony.
  wait(1800ms)
  expect singing(tab) == ["Hollis"]
}

test "the notes beside a performance compare it with the one before" {
  tab = open_link("5-21")
  expect tab.texts(css(".notes li")) == [
    "The label credits the song to Marlene.",
    "Eugene only hums behind Marlene. They've been rivals since the contract in 1963.",
  ]
}

test "a hint warns of the walk-out that follows, and the notes give each gap its own reason" {
  tab = open_link("5-21")
  tab.click("On to 1965")

  // Teddy has two hearts left, and either of the last two choices costs him both.
  expect hints(tab) == [
    "It might be enough to stop the showing off.",
    "Teddy won't stand there and smile. Teddy will walk out.",
    "One face sells records, and makes an enemy. Teddy will walk out.",
  ]
  expect tab.texts(css(".walkout-warning")) == ["Teddy will walk out.", "Teddy will walk out."]
  choose(tab, 2)
  expect tab.texts(css(".walkout")) == ["Teddy has had enough, and walks out."]
  expect tab.has_text(css(".narration"), "Teddy doesn't stay to carry it upstairs.")

  tab.visit("/?career=19-00000")
  expect tab.texts(css(".notes li")).filter(note => note.starts_with("The middle harmony")) == [
    "The middle harmony is empty in the second line. Faye has moved to the low harmony, and Ruby and Bernice are needed elsewhere.",
    "The middle harmony is empty in the bridge. Faye has moved to the top line, and Ruby is too sore to volunteer.",
  ]
}

test "the gap that's drawn and lit is the gap that's heard" {
  set_time_limit(180s)
  tab = open_link("5-21212")
  tab.set_frame_rate(5)
  tab.click("Download this performance")
  wait(1s)
  file = tab.downloads()[0]

  // The first is in the long note. The second is in the lost answer, between two of the drum's
  // beats.
  expect peak(file.body, 46, 50) > 3000 and peak(file.body, 70, 72) < 300

  // The high harmony's answer is lost, and Gloria stood at the far left.
  tab.click("Play from the bridge")
  wait(6s)
  expect singing(tab) == []
  expect tab.attribute(css(".spotlight"), "style") == "translate: 134px;"
}

test "a new lead changes places with the first, and colors that year's record" {
  tab = open_link("5-21212010")
  expect tab.attribute(css("[data-singer=Hollis]"), "transform") == "translate(450 360)"
  expect tab.attribute(css("[data-singer=Teddy]"), "transform") == "translate(608 360)"
  expect tab.count(css(".made.seat-2")) == 7 and tab.count(css(".made.seat-3")) == 1
}

test "the reunion's notes start from the hit single, on which Marlene had the top line" {
  tab = open_link("5-21212010000")

  // Gloria has the tune except in the bridge, where she's back on the high harmony.
  expect tab.texts(css(".album .notes li")).filter(note => note.contains("no longer follows")) == [
    "In the first line, the second line, the hook and the ending, Gloria no longer follows Marlene, having the tune to carry.",
    "In the bridge, Gloria no longer follows Marlene, whose part is now below her own.",
  ]
  expect tab.texts(css(".album .notes li"))
    .has("Hollis steps forward for the bridge, as you promised.")
  expect not tab.has_text(css(".album"), "The tune moves")
  expect tab.texts(css(".singer.seat-3 .job")) == ["bass part, and the bridge"]
  tab.click("Hear them in 1962")
  expect tab.has_text(css(".notes"), "The tune moves up 5 semitones, from B♭ to E♭")
}

test "a decision that can't be heard is owned up to, ahead of the other notes" {
  tab = open_link("49-0210100")
  expect tab.texts(css(".notes li")) == [
    "Your decision leaves the song as it was.",
    "Amos is back.",
    "The tune moves down a semitone, from E to E♭, to suit Loretta, whose top note is D5.",
    "Age has taken 3 semitones off the top of every voice since 1962.",
    "Amos stands silent, with no open part that he can and will sing.",
  ]
}

test "a decision that can be heard has only its own notes" {
  tab = open_link("6-2221")
  expect tab.texts(css(".key")) == ["Key of E♭"]
  expect tab.texts(css(".notes li")) == [
    "The tune moves down a semitone, from E to E♭, to suit Marlene, whose top note is D5.",
    "Age has taken a semitone off the top of every voice since 1962.",
    "The middle harmony is empty. Marlene has moved to the top line, and Pearl won't cover for a rival.",
    "The high harmony is whole again.",
    "Connie no longer covers the middle harmony.",
    "Connie only hums behind Marlene. They've been rivals since the night bus in 1967.",
    "Vernon moves in close harmony with Marlene. They've been friends since the night bus in 1967.",
    "Vernon no longer follows Connie, who's holding back from Marlene.",
  ]
}

test "the album's notes never speak of an unheard decision, though its year still does" {
  set_time_limit(120s)
  tab = open_link("49-02101000000")
  expect tab.count(css(".album .notes li")) > 0
  expect not tab.has_text(css("main"), "Your decision leaves the song as it was.")
  tab.click("1974: The county fair")
  expect tab.has_text(css("main"), "Your decision leaves the song as it was.")
}

// A singer's hearts, and the word that their card has for that many.
fn goodwill_of(tab: BrowserTab, name: Str) -> (Int, Text) {
  goodwill = "[aria-label={name}] .goodwill"
  (tab.count(css("{goodwill} .full")), tab.texts(css(goodwill)).join(""))
}

test "the cards have a word for each number of hearts" {
  tab = open_link("4-1200")
  expect ["Odessa", "Sal", "Eugene", "Desmond", "Loretta"].map(name => goodwill_of(tab, name))
    == [(1, "sulking"), (2, "hurt"), (4, "content"), (5, "devoted"), (6, "devoted")]
  tab.visit("/?career=5-212")
  expect goodwill_of(tab, "Teddy") == (0, "done with you")
  expect goodwill_of(tab, "Hollis") == (3, "wary")
}
