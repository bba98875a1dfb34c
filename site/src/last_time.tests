// Same as last time, as the player sees it and keeps it.
import test_tabs { BrowserTab, css, open_blank_tab }

import ./helpers {
  choose, favors, forecast, give, key, lineup, open_saved, open_sound_check, put_save, save_for,
  save_in, wait_out_double_click,
}

with test_tabs

const button = "Same as last time"

fn repeat(tab: BrowserTab) {
  tab.click(button)
  wait_out_double_click()
}

fn named(tab: BrowserTab) -> List<Text> { tab.texts(css("#last-time")) }

fn costs(tab: BrowserTab) -> List<Text> { tab.texts(css(".repeat .cost")) }

fn omitted(tab: BrowserTab) -> List<Text> { tab.texts(css(".repeat .omission")) }

test "one press brings back the key and the singers, which a reload keeps and Clear takes back" {
  set_time_limit(120s)
  tab = open_sound_check("13-4k48mabd0")
  expect key(tab) == "D" and tab.is_visible("Loretta is silent.") and costs(tab) == []
  expect named(tab) == ["1962: The hit single"] and tab.address() == "/?career=13-4k48mabd0"
  repeat(tab)
  expect key(tab) == "C" and forecast(tab) == []
  expect lineup(tab) == ["Up to them: Odessa", "Loretta", "Up to them: Vernon", "Hollis"]
  expect tab.address() == "/?career=13-4k48mabd0k48mabd"

  tab.reload()
  tab.click("Sound check")
  expect key(tab) == "C" and lineup(tab)[1] == "Loretta"
  wait_out_double_click()
  tab.click("Clear")
  expect key(tab) == "D" and tab.is_visible(button) and tab.address() == "/?career=13-4k48mabd0"
}

test "there's no button without an earlier sound check" {
  tab = open_sound_check(each("6-2221", "6-2k62"))
  expect tab.is_visible("Clear") and not tab.is_visible(button) and named(tab) == []
}

test "a press replaces what's been asked, at the same pitch, and a second changes nothing" {
  set_time_limit(120s)
  tab = open_sound_check("6-2k62221k65ha")
  expect key(tab) == "F" and favors(tab) == "2 favors left"
  expect named(tab) == ["1962: The hit single"] and costs(tab) == []
  for _ in 0..2 {
    repeat(tab)
    expect tab.texts(css(".key-steps p")) == ["D from E♭"] and favors(tab) == "3 favors left"
    expect lineup(tab)[0] == "Up to them: Connie" and tab.is_visible("Pearl is silent.")
    expect tab.address() == "/?career=6-2k62221k62"
  }
}

test "a part that was free may take a favor now, and their own key is left to them" {
  set_time_limit(120s)
  tab = open_sound_check("6-22k63ma21")
  expect named(tab) == ["1963: Live at the Regal"] and costs(tab) == ["Costs a favor"]
  repeat(tab)
  expect omitted(tab) == []
    and lineup(tab)[1] == "Pearl"
    and favors(tab) == "2 favors left"
    and costs(tab) == []
  expect forecast(tab) == ["When 1969 opens", "Pearl will gain a heart, for getting to sing."]
  expect tab.texts(css(".notes li")).any(note => note.contains("to E♭, to suit Marlene"))
  expect tab.address() == "/?career=6-22k63ma21ma"
}

test "a sound check that's been taken back is no longer last time" {
  set_time_limit(120s)
  tab = open_sound_check("6-2k6222k651")
  expect named(tab) == ["1965: The Sunday night broadcast"]
  repeat(tab)
  expect key(tab) == "F"
  tab.click("1965: The Sunday night broadcast")
  tab.click("Decide again")
  tab.click("Go back")
  wait_out_double_click()
  choose(tab, 3)
  wait_out_double_click()
  tab.click("Sound check")
  expect key(tab) == "E" and named(tab) == ["1962: The hit single"]
  repeat(tab)
  expect key(tab) == "D" and tab.address() == "/?career=6-2k6222k62"
}

test "a key that was harmless may be overwork now, just as if it had been stepped to" {
  set_time_limit(120s)
  (tab, by_hand) = (open_sound_check("6-2k67221"), open_sound_check("6-2k67221"))
  expect costs(tab) == ["Costs Marlene a semitone"]
  repeat(tab)
  for _ in 0..4 { by_hand.click("Higher") }
  expect key(tab) == "G"
  expect forecast(tab).has("Marlene will lose a semitone to overwork, from so high a key.")
  expect tab.address() == by_hand.address() and tab.screen() == by_hand.screen()
}

test "each cost that's shown is what a press then takes" {
  set_time_limit(120s)
  tab = open_sound_check("2079-02lc2k70mble2")
  expect costs(tab) == ["Costs a favor", "Costs Pearl a semitone", "Costs Amos a heart"]
  expect favors(tab) == "3 favors left" and forecast(tab) == []
  repeat(tab)
  expect favors(tab) == "2 favors left"
    and tab.texts(css(".forecast .loss")) == [
      "Pearl will lose a semitone to overwork, from so high a key.",
      "Amos will lose a heart, for being left silent.",
    ]
}

test "two favors are counted together, though one has been asked for already" {
  set_time_limit(120s)
  tab = open_sound_check("658-0mblc11mb")
  expect favors(tab) == "2 favors left" and costs(tab) == ["Costs 2 favors"]
  repeat(tab)
  expect favors(tab) == "1 favor left"
}

test "what can't be repeated is named before the press and after, and the rest is repeated" {
  set_time_limit(120s)
  tab = open_sound_check("6-2k68ma2k60")
  told: List<Text> = ["Can't repeat the key: that A♭ is too high for Marlene."]
  expect omitted(tab) == told
  repeat(tab)
  expect omitted(tab) == told and key(tab) == "E♭" and tab.address() == "/?career=6-2k68ma2ma"
}

test "each thing that can't be repeated has its reason" {
  set_time_limit(120s)
  expect omitted(open_sound_check("3805-2hb1k59mblabe111")) == [
    "Can't repeat the key: that B is too low for Faye. The B that's in reach is an octave higher.",
    "Can't repeat the middle harmony: Faye has the top line.",
    "Can't repeat the low harmony: Clyde is gone.",
    "Can't repeat the bass part: Walter is gone.",
  ]
  expect omitted(open_sound_check("1419-0bd1k70mb2k70hblebd2"))
    == ["Can't repeat the low harmony: Walter can't reach it."]
  expect omitted(open_sound_check("54-1lc1lc112k720k6200k59lc2"))
    == ["Can't repeat the key: Vernon can't sing the bridge in B."]
  expect omitted(open_sound_check("7032-0hc1k521hcmb2"))
    == ["Can't repeat the middle harmony: you haven't enough favors for Odessa."]
}

test "with nobody on the top line, the key can be neither repeated nor stepped" {
  tab = open_sound_check("3-12002021k480")
  expect omitted(tab) == ["Can't repeat the key: nobody has the top line."]
  expect key(tab) == "D" and tab.is_disabled("Lower") and tab.is_disabled("Higher")
}

test "a key that's refused by the name of the present one says which octave is in reach" {
  set_time_limit(120s)
  tab = open_sound_check("86-220k57hbla21")
  told = "Can't repeat the key: that A is too low for Marlene. The A that's in reach is an octave higher."
  expect key(tab) == "A" and omitted(tab)[0] == told
  tab.click("Higher")
  expect key(tab) == "B♭" and omitted(tab)[0] == told
}

test "another octave is told of only if it's in reach, and a press never takes it" {
  set_time_limit(120s)
  (code, why) = each(
    ("262-122ld1k71la1", "that B is too high for Amos. The B that's in reach is an octave lower."),
    (
      "525-1k7312221",
      "that D♭ is too high for Desmond. The D♭ that's in reach is two octaves lower.",
    ),
    ("108-0k711", "that B is too high for Bernice."),
  )
  tab = open_sound_check(code)
  before = key(tab)
  expect omitted(tab)[0] == "Can't repeat the key: {why}"
  repeat(tab)
  expect key(tab) == before and omitted(tab)[0] == "Can't repeat the key: {why}"
}

test "the result is saved, and can be changed and compared" {
  set_time_limit(120s)
  tab = open_saved(save_for("6-2k62221"))
  tab.click("Sound check")
  repeat(tab)
  give(tab, "Pearl", "middle harmony")
  expect save_in(tab) == save_for("6-2k62221k62ma")
  tab.click("Compare the hook")
  expect tab.texts(css(".comparing .heard")) == ["Their way"] and key(tab) == "E♭"
}

test "the button follows Clear on the keyboard, and keeps the focus" {
  set_time_limit(120s)
  tab = open_sound_check("6-22k63ma21")
  tab.press_in("Clear", "tab")
  tab.press(each("enter", "space"))
  expect tab.is_focused(button) and tab.address() == "/?career=6-22k63ma21ma"
}

// A career of the player's own has the narrowest panel, and a damaged link has the lowest.
test "at 1366 by 768 the controls fit, with the most that's told by the button" {
  set_time_limit(120s)
  code = each(
    "5638-2mdle2hbld2k65hbmdle0k67labd",
    "5657-3k53hamb1k56hbbe02ma1k73halcbe00k67halc0k66lcbe",
    "1578-0k70mbbd2k60mcle2k69hclebd1022k64",
    "636-2k64hbmale0hbla00k65mabd11k62bd",
  )
  tab = open_blank_tab()
  tab.resize(1366, 768)
  put_save(tab, save_for(code))
  tab.visit(each("/", "/?career={code}9"))
  tab.click("Sound check")
  box = tab.bounding_box(css(".sound-check"))
  expect 0.0 <= box.y and box.y + box.height <= 768.0
  expect tab.bounding_box(button).y == tab.bounding_box("Clear").y
}

test "the button and its costs fit a phone, and it can be tapped" {
  set_time_limit(120s)
  tab = open_blank_tab()
  tab.resize(360, 740)
  tab.add_touch_screen()
  tab.visit("/?career=1419-0bd1k70mb2k70hblebd2")
  tab.tap("Sound check")
  expect costs(tab).size == 3 and not tab.overflows_horizontally(css("html"))
  wait_out_double_click()
  tab.tap(button)
  expect tab.address() == "/?career=1419-0bd1k70mb2k70hblebd2k70hbbd"
}
