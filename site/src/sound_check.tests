// The sound check, as the player sees it and keeps it.
import test_tabs { BrowserTab, css, open_blank_tab, open_tab, wait }

import ./helpers {
  choose, favors, forecast, give, hearts, is_heading_focused, key, lineup, open_link, open_saved,
  open_sound_check, option, save_in,
}

with test_tabs

test "each singer's price or refusal is shown before asking, and Clear gives the favor back" {
  set_time_limit(120s)
  tab = open_sound_check("6-2221")
  notes = tab.texts(css(".notes li"))
  expect favors(tab) == "3 favors left" and tab.is_visible("Pearl is silent.")
  tab.click("Singer for the middle harmony")
  expect tab.texts(css("[role=option]")) == [
    "Leave it to them",
    "Pearl is Marlene's rival Costs a favor",
    "Connie is Marlene's rival Costs a favor",
    "Marlene has the top line",
    "Vernon can't reach it",
    "Desmond can't reach it",
  ]
  expect tab.is_disabled(option("Marlene"))
  tab.click(option("Pearl"))
  expect favors(tab) == "2 favors left" and tab.address() == "/?career=6-2221ma"
  expect tab.count(css(".roll .hummed.seat-0")) == 5 and tab.count(css(".roll .gap")) == 0
  expect hearts(tab)[0] == 1 and not tab.is_visible("Pearl is silent.")
  expect forecast(tab) == ["When 1969 opens", "Pearl will gain a heart, for getting to sing."]

  wait(1s)
  tab.click("Clear")
  expect favors(tab) == "3 favors left" and tab.address() == "/?career=6-2221"
  expect tab.count(css(".roll .seat-0 path")) == 0 and tab.count(css(".roll .gap")) == 1
  expect forecast(tab) == [] and tab.texts(css(".notes li")) == notes
}

test "with no favor left, or when someone's gone, the list says so" {
  set_time_limit(120s)
  tab = open_sound_check("6-2221hamb0ma2")
  expect favors(tab) == "No favors left"
  tab.click("Singer for the middle harmony")
  expect tab.texts(css("[role=option]"))[1..3]
    == ["Pearl refuses, and you have no favors left", "Connie is gone"]
  expect tab.is_disabled(option("Pearl"))
}

test "a part that's left to them names whoever has it in turn, and a sulking singer has a price" {
  set_time_limit(120s)
  tab = open_sound_check("3-322")
  expect lineup(tab)[1..3] == ["Up to them: Bernice or nobody", "Up to them: nobody or Bernice"]
  tab.click("Singer for the middle harmony")
  expect tab.texts(option("Eugene")) == ["Eugene is sulking Costs a favor"]
}

test "two silent singers are named together" {
  expect open_sound_check("196-121212000").is_visible("Bernice and Nico are silent.")
}

test "consequences are told beforehand, come with the next scene, and aren't put down to its choice" {
  set_time_limit(120s)
  tab = open_sound_check("49-0210100")
  before = hearts(tab)
  give(tab, "Amos", "middle harmony")
  told: List<Text> = [
    "When 1977 opens",
    "Amos will gain a heart, for getting to sing.",
    "Ruby will lose a heart, for being left silent.",
  ]
  expect forecast(tab) == told and hearts(tab) == before
  expect tab.texts(css(".notes li"))[0] == "Your decision leaves the song as it was."
  tab.click("Done")
  expect forecast(tab) == told
  tab.click("On to 1977")
  expect hearts(tab)[0] == 3 and hearts(tab)[2] == 1

  // Nothing is settled until the next decision.
  tab.click("1974: The county fair")
  expect hearts(tab) == before and tab.is_visible("Sound check")
  tab.click("On to 1977")
  choose(tab, 2)
  expect tab.texts(css(".reactions li")) == ["Ruby −1"]
  tab.click("1974: The county fair")
  expect not tab.is_visible("Sound check")
    and tab.texts(css(".singer.seat-0 .job")) == ["middle harmony"]
}

test "the key steps as far as Marlene can go, and the last step up costs her a note" {
  set_time_limit(120s)
  tab = open_sound_check("6-2")
  for _ in 0..6 { tab.click("Lower") }
  expect key(tab) == "B♭" and tab.is_disabled("Lower")
  for _ in 0..6 { tab.click("Higher") }
  expect tab.address() == "/?career=6-2" and tab.is_disabled("Clear")
  for _ in 0..3 { tab.click("Higher") }
  expect key(tab) == "G" and forecast(tab) == []
  tab.click("Higher")
  expect key(tab) == "A♭" and tab.is_disabled("Higher")
  expect forecast(tab) == [
    "When 1963 opens",
    "Marlene will lose a semitone to overwork, from so high a key.",
    "Marlene will gain a heart, for the high notes.",
  ]
  expect tab.texts(css(".singer.seat-2 .reach")) == ["F3 to E♭5"]
  tab.click("1963: Live at the Regal")
  expect hearts(tab)[2] == 6 and tab.texts(css(".singer.seat-2 .reach")) == ["F3 to D5"]
}

test "the rehearsal's consequences come before the concert" {
  set_time_limit(120s)
  tab = open_sound_check("33-4011212110")
  for _ in 0..4 { tab.click("Higher") }
  expect key(tab) == "E" and tab.address() == "/?career=33-4011212110k64"
  expect forecast(tab) == [
    "Before the concert",
    "Faye will lose a semitone to overwork, from so high a key.",
    "Faye will gain a heart, for the high notes.",
  ]
}

test "after a change, a song that's playing goes on from where it has got to" {
  set_time_limit(120s)
  tab = open_sound_check("6-2221")
  tab.set_frame_rate(4)
  tab.click("Play from the hook")
  give(tab, "Pearl", "middle harmony")
  expect tab.is_visible("Pause") and tab.count(css("[data-singer=Pearl] .pose-arms_folded")) == 1
  expect tab.attribute("Play from the hook", "aria-current") == "true"
}

test "a sound check can be done by keyboard alone" {
  set_time_limit(120s)
  tab = open_link("6-2221")
  tab.press_in("Sound check", "enter")
  expect is_heading_focused(tab)
  for press in ["tab", "tab", "enter", "enter", "enter", "enter", "enter"] { tab.press(press) }
  expect tab.is_focused("Higher") and key(tab) == "G"
  for press in ["tab", "tab", "enter", "down", "enter"] { tab.press(press) }
  expect tab.is_focused("Singer for the middle harmony") and tab.address() == "/?career=6-2221k67ma"
  for press in ["tab", "tab", "tab", "enter"] { tab.press(press) }
  expect tab.is_focused("Sound check")
}

fn recording(tab: BrowserTab) -> List<u8> {
  tab.click("Download this performance")
  wait(2s)
  tab.downloads().last()?.body else panic("nothing was downloaded")
}

test "the concert's sound check is in the album, a reload, a link and the download" {
  set_time_limit(240s)
  tab = open_saved(`{"seed":12,"choices":[3,2,1,1,0,1,2,2,1,0,0]}`)
  usual = recording(tab)
  tab.click("Sound check")
  give(tab, "Inez", "middle harmony")
  notes = tab.texts(css(".album .notes li"))
  expect notes.has("Inez covers the middle harmony everywhere but the bridge, as you asked.")
  expect notes.count(note => note.contains("That's your doing")) == 2 and forecast(tab) == []

  tab.reload()
  expect tab.texts(css(".album .notes li")) == notes and forecast(tab) == []
  tab.click("Copy a link")
  expect (tab.copied() else "").ends_with("/?career=12-32110122100mb")
  other = open_tab("/?career=12-32110122100mb", browser: "phone")
  expect other.texts(css(".album .notes li")) == notes
  expect recording(tab) != usual
}

test "Decide again drops the sound checks that it takes back, and returns their favors" {
  set_time_limit(120s)
  tab = open_link("6-2k68221hamb0ma")
  expect favors(tab) == "No favors left"
  tab.click("Decide again")
  expect tab.address() == "/?career=6-2k68221hamb" and hearts(tab)[0] == 2
  tab.click("1967: The Toledo Armory")
  expect favors(tab) == "1 favor left"
  tab.click("Decide again")
  expect tab.address() == "/?career=6-2k6822" and hearts(tab)[0] == 1
  choose(tab, 2)
  expect favors(tab) == "3 favors left"
    and tab.texts(css(".singer.seat-0 .job")) == ["no regular part"]
}

test "a sound check in a linked career leaves the player's own alone" {
  own = `{"seed":5,"choices":[2]}`
  tab = open_saved(own)
  tab.visit("/?career=6-2")
  tab.click("Sound check")
  tab.click("Higher")
  expect tab.address() == "/?career=6-2k65" and save_in(tab) == own
}

test "a sound check in one tab moves another on" {
  set_time_limit(120s)
  first = open_saved(`{"seed":6,"choices":[2,2,2,1]}`)
  second = open_tab("/")
  first.click("Sound check")
  second.click("Sound check")
  give(first, "Pearl", "high harmony")
  expect favors(second) == "2 favors left" and second.count(css(".sound-check")) == 0
}

test "there's no sound check before the hit single" {
  tab = open_link("6-")
  expect tab.is_visible("Begin") and not tab.is_visible("Sound check")
}

// The second link is damaged, so it has two notices above the stage.
test "at 1366 by 768 the controls, their costs, Play and the notes are in view together" {
  set_time_limit(120s)
  tab = open_blank_tab()
  tab.resize(1366, 768)
  tab.visit("/?career={each("49-0210100k67ma", "6-2221k67hamb9", "12-32110122100")}")
  tab.click("Sound check")
  for target in [css(".sound-check"), "Play", css(".roll"), css(".compare")] {
    box = tab.bounding_box(target)
    expect 0.0 <= box.y and box.y + box.height <= 768.0
  }
}

test "the sound check fits a phone, with a list of singers open" {
  set_time_limit(120s)
  tab = open_blank_tab()
  tab.resize(360, 740)
  tab.visit("/?career={each("6-2221k67hamb", "6-2221hamb0ma2")}")
  tab.click("Sound check")
  tab.click("Singer for the middle harmony")
  box = tab.bounding_box(css(".singers"))
  expect 0.0 <= box.x and box.x + box.width <= 360.0
  expect not tab.overflows_horizontally(css("html"))
    and not tab.overflows_horizontally(css(".singers"))
}

test "pressing things at random in a sound check breaks nothing" {
  set_time_limit(180s)
  tab = open_sound_check("6-2221")
  tab.set_frame_rate(2)
  tab.run_random_steps(30)
}
