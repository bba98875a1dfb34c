// Playing through the page: its scenes, its song and its album.
import test_tabs { css, open_tab, wait }

import ./helpers { choose, decisions, heading, is_heading_focused, open_link, open_saved }

with test_tabs

test "the song plays, pauses, carries on and ends" {
  set_time_limit(120s)
  tab = open_tab("/")
  tab.set_frame_rate(4)
  expect tab.count(css(".stage .figure")) == 5 and tab.count(css(".mouth")) == 0
  tab.click("Play")
  wait(2s)
  expect tab.count(css(".mouth")) > 0
  tab.click("Pause")
  sung = tab.count(css(".words .sung"))
  wait(2s)
  expect tab.count(css(".mouth")) == 0 and tab.count(css(".words .sung")) == sung
  tab.click("Play")
  wait(33s)
  expect tab.is_visible("Pause")
  wait(1s)
  expect tab.is_visible("Play") and tab.count(css(".playhead")) == 0
}

test "a choice leads to a performance, and can be taken back" {
  tab = open_tab("/")
  tab.click("Begin")
  expect tab.is_visible("Who sings the top line?") and is_heading_focused(tab)
  choose(tab, 5)
  expect tab.is_visible("The hit single") and tab.is_visible("Pause")
  tab.click("Decide again")
  expect tab.is_visible("Who sings the top line?") and tab.is_disabled("1963: Live at the Regal")
}

test "listening closely to a singer dims the others' notes, until it's pressed again" {
  tab = open_tab("/")
  headphones = css(".singer.seat-1 button")
  tab.click(headphones)
  expect tab.count(css(".voice.dimmed")) == 20 and tab.count(css(".voice.seat-1.dimmed")) == 0
  tab.click(headphones)
  expect tab.count(css(".voice.dimmed")) == 0
}

test "the reunion has a cover, liner notes since the record, and a way back to each year" {
  set_time_limit(120s)
  tab = open_link("5-21212010000")
  expect heading(tab) == "The reunion concert"
  expect tab.attribute(css(".stage"), "aria-label") == "On stage: Gloria, Marlene, Hollis"
  expect tab.count(css(".cover .missing")) == 2
  expect tab.texts(css(".cover-credit"))
    == ["Last night at the Regal, 1982 · Words and music by Marlene"]
  expect tab.has_text(
    css(".album"),
    "You called five numbers, and Gloria, Marlene and Hollis came.",
  )

  // Teddy had gone long before the rehearsal, and only Marlene sang the top line on the record.
  notes = tab.texts(css(".album .notes li"))
  expect notes[0]
    == "Teddy let the phone ring, and hasn't forgiven losing the top line in 1962 and the solo in 1965."
  expect notes.has("Age has taken 5 semitones off the top of every voice since 1962.")
  expect tab.texts(css(".history b")).join(" ")
    == "1962 1963 1965 1967 1969 1972 1974 1977 1979 1982 1982"
  tab.click(css(".history li:nth-child(8) button"))
  expect heading(tab) == "The remake" and tab.count(css(".album")) == 0
  expect tab.texts(css(".reactions li")) == ["Marlene −2", "Hollis +2"]
}

test "a download is named for the performance that was showing when it began" {
  set_time_limit(120s)
  tab = open_link("5-21")
  tab.click("Download this performance")
  tab.click("On to 1965")
  wait(2s)
  expect tab.downloads().map(file => file.name) == ["The Larkspurs - A Day Too Soon (1963).wav"]

  // The song lasts for 75 beats at 132 a minute, and the hall rings on, to make 35.5 seconds.
  expect tab.downloads()[0].body.size == 44 + 35_500 * 32 * 4
}

test "a double click on Begin doesn't also take the choice that appears under it" {
  tab = open_tab("/")
  tab.resize(1366, 900)
  tab.double_click("Begin")
  expect heading(tab) == "One good microphone"
}

test "a whole career can be played, with a drawn scene before each performance" {
  set_time_limit(180s)
  tab = open_saved(`{"seed":8}`)
  for decided in 0..11 {
    tab.click(css(".panel button.primary"))
    expect tab.count(css(".backstage .figure")) > 0 and tab.count(css(".performance")) == 0
    choose(tab, 1)
    expect decisions(tab) == decided + 1 and tab.count(css(".notes li")) > 0
    expect tab.is_visible("Pause")
  }

  expect heading(tab) == "The reunion concert"
  tab.click("Read the liner notes")
  expect tab.is_focused(css("#liner-notes"))
}

test "going backstage stops the song, and the next performance starts from the top" {
  tab = open_link("5-2")
  tab.click("Play from the hook")
  tab.click("On to 1963")
  tab.click("1962: The hit single")
  expect tab.texts(css(".words")) == ["Summer left its jacket on my chair"]
  expect tab.count(css(".words .sung")) == 0
}

test "every kind of screen fits a phone" {
  set_time_limit(120s)
  tab = open_link("5-21212010000")
  tab.resize(360, 740)
  expect not tab.overflows_horizontally(css("html"))
  tab.visit("/?career=5-212120100")
  expect not tab.overflows_horizontally(css("html"))
  tab.click("On to 1982")
  expect not tab.overflows_horizontally(css("html"))
}

test "pressing things at random breaks nothing" {
  set_time_limit(180s)
  tab = open_saved(`{"seed":5,"choices":[2,1,2,1]}`)
  tab.set_frame_rate(2)
  tab.run_random_steps(40)
}
