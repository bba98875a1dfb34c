// Compare plays a line twice, and the stage and the picture follow.
import test_tabs { BrowserTab, css, wait }

import ./helpers { give, key, open_link, open_sound_check }

with test_tabs

fn label(tab: BrowserTab) -> List<Text> { tab.texts(css(".comparing .heard")) }

// Whether Amos and Ruby are singing on stage, and whether each has notes in the picture of the
// hook.
fn amos_and_ruby(tab: BrowserTab) -> List<Bool> {
  [
    tab.count(css("[data-singer=Amos] .mouth")) > 0,
    tab.count(css("[data-singer=Ruby] .mouth")) > 0,
    tab.count(css(".roll-line:nth-child(4) .seat-0 path")) > 0,
    tab.count(css(".roll-line:nth-child(4) .seat-2 path")) > 0,
  ]
}

// At 132 beats a minute, each half lasts for 7.7 s, and has its long note from 4.1 s to 5.9 s.
test "in the sound check the hook is sung with Ruby, and then with Amos" {
  set_time_limit(120s)
  tab = open_sound_check("49-0210100")
  tab.set_frame_rate(5)
  give(tab, "Amos", "middle harmony")
  tab.click("Compare the hook")
  expect tab.texts(css(".comparing span")) == ["Their way", "Your way"]
  expect tab.count(css(".mouth")) == 0 and tab.count(css(".words .sung")) == 0
  wait(5s)
  expect label(tab) == ["Their way"] and amos_and_ruby(tab) == [false, true, false, true]
  wait(7700ms)
  expect label(tab) == ["Your way"] and amos_and_ruby(tab) == [true, false, true, false]
  expect tab.attribute("Play from the hook", "aria-current") == "true"
  wait(5s)
  expect label(tab) == [] and tab.is_visible("Play") and tab.count(css(".playhead")) == 0
}

test "outside it the hook of 1972 is sung, and then the one with Amos, even after a pause" {
  set_time_limit(120s)
  tab = open_link("49-0210100ma")
  tab.set_frame_rate(5)
  tab.click("Compare the hook")
  wait(5s)
  expect label(tab) == ["1972: The oldies revue"]
    and amos_and_ruby(tab) == [false, true, false, true]
  expect key(tab) == "E" and tab.count(css(".venue-clinic")) == 1
  tab.click("Pause")
  wait(9s)
  tab.click("Play")
  expect label(tab) == ["1972: The oldies revue"]
  wait(7700ms)
  expect label(tab) == ["1974: The county fair"]
    and amos_and_ruby(tab) == [true, false, true, false]
  expect key(tab) == "E♭" and tab.count(css(".venue-diner")) == 1
}

test "the earlier performance is compared as it was really sung" {
  tab = open_link("6-2k6822")
  tab.click("1963: Live at the Regal")
  tab.click("Compare the ending")
  expect label(tab) == ["1962: The hit single"] and key(tab) == "A♭"
}

test "the hit single has nothing to be compared with, outside its sound check" {
  tab = open_link("6-2")
  expect not tab.is_visible("Compare the hook")
  tab.click("Sound check")
  expect tab.is_visible("Compare the hook")
}

test "playing the song, going into the sound check or changing year ends a comparison" {
  set_time_limit(120s)
  tab = open_link("6-2221")
  tab.set_frame_rate(5)
  tab.click("Compare the bridge")
  wait(1s)
  expect label(tab) == ["1965: The Sunday night broadcast"]
  tab.click(each("Play from the hook", "Sound check", "1967: The Toledo Armory"))
  expect label(tab) == [] and key(tab) == "E♭"
}
