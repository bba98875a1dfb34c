import test_tabs { css, open_tab, wait }

import ./helpers {
  choose, decisions, heading, is_heading_focused, open_link, open_saved, put_save, save_in,
}

with test_tabs

test "the song plays, pauses, carries on and ends" {
  set_time_limit(120s)
  tab = open_tab("/")
  tab.set_frame_rate(4)
  expect tab.count(css(".stage .figure")) == 5 and tab.count(css(".mouth")) == 0
  tab.click("Play")
  wait(2s)
  expect tab.count(css(".mouth")) > 0
  tab.click("Pause")
  sung = tab.count(css(".words .sung"))
  wait(2s)
  expect tab.count(css(".mouth")) == 0 and tab.count(css(".words .sung")) == sung
  tab.click("Play")
  wait(33s)
  expect tab.is_visible("Pause")
  wait(1s)
  expect tab.is_visible("Play") and tab.count(css(".playhead")) == 0
}

test "a choice leads to a performance, and can be taken back" {
  tab = open_tab("/")
  tab.click("Begin")
  expect tab.is_visible("Who sings the top line?") and is_heading_focused(tab)
  choose(tab, 5)
  expect tab.is_visible("The hit single") and tab.is_visible("Pause")
  tab.click("Decide again")
  expect tab.is_visible("Who sings the top line?") and tab.is_disabled("1963: Live at the Regal")
}

test "listening closely to a singer dims the others' notes, until it's pressed again" {
  tab = open_tab("/")
  headphones = css(".singer.seat-1 button")
  tab.click(headphones)
  expect tab.count(css(".voice.dimmed")) == 20 and tab.count(css(".voice.seat-1.dimmed")) == 0
  tab.click(headphones)
  expect tab.count(css(".voice.dimmed")) == 0
}

test "a reload comes back to the latest performance, without playing it" {
  tab = open_tab("/")
  tab.click("Begin")
  choose(tab, 2)
  notes = tab.texts(css(".notes li"))
  tab.reload()
  expect heading(tab) == "The hit single" and tab.is_visible("Play")
  expect tab.texts(css(".notes li")) == notes
}

test "a link plays someone else's career, and leaves the player's own alone" {
  tab = open_saved(`{"seed":1,"choices":[0]}`)
  tab.visit("/?career=5-21")
  expect heading(tab) == "Live at the Regal" and not tab.is_visible("New group, new song")
  tab.click("On to 1965")
  choose(tab, 3)
  expect tab.address() == "/?career=5-212"
  tab.click("Go to my own group")
  expect heading(tab) == "The hit single" and tab.is_visible("New group, new song")
  tab.reload()
  expect heading(tab) == "The hit single"
}

test "the copied link is to the performance that's shown" {
  tab = open_saved(`{"seed":5,"choices":[2,1,2]}`)
  tab.click("1963: Live at the Regal")
  tab.click("Copy a link")
  expect (tab.copied() else "").ends_with("/?career=5-21")
}

test "a mangled link or save is played as far as it makes sense" {
  tab = open_saved(`{"seed":5,"choices":[2,9,9]}`)
  tab.click("On to 1963")
  choose(tab, 1)
  expect heading(tab) == "Live at the Regal"
  tab.visit("/?career=nonsense")
  expect heading(tab) == "Live at the Regal"
  put_save(tab, "\{")
  tab.reload()
  expect tab.is_visible("Begin")
}

test "going back past later decisions asks first, and so does a new group" {
  tab = open_saved(`{"seed":5,"choices":[2,1,2]}`)
  tab.click("1962: The hit single")
  tab.click("Decide again")
  expect tab.is_visible("You'll lose the 2 decisions that you made after it.")
  tab.press("escape")
  expect decisions(tab) == 3
  tab.click("1963: Live at the Regal")
  tab.click("Decide again")
  tab.click("Go back")
  expect heading(tab) == "The small print" and decisions(tab) == 1
  tab.click("New group, new song")
  tab.click("Start again")
  expect tab.is_visible("Begin") and decisions(tab) == 0
}

test "a decision in one tab moves another on, so a scene can't be decided twice" {
  set_time_limit(120s)
  first = open_saved(`{"seed":5,"choices":[2]}`)
  second = open_tab("/")
  first.click("On to 1963")
  second.click("On to 1963")
  choose(first, 1)
  expect heading(second) == "Live at the Regal" and second.is_visible("Play")
}

test "the reunion has a cover, liner notes since the record, and a way back to each year" {
  set_time_limit(120s)
  tab = open_link("5-21212010000")
  expect heading(tab) == "The reunion concert"
  expect tab.attribute(css(".stage"), "aria-label") == "On stage: Gloria, Marlene, Hollis"
  expect tab.count(css(".cover .missing")) == 2
  expect tab.texts(css(".cover-credit"))
    == ["Last night at the Regal, 1982 · Words and music by Marlene"]
  expect tab.has_text(
    css(".album"),
    "You called five numbers, and Gloria, Marlene and Hollis came.",
  )

  // Teddy had gone long before the rehearsal, and only Marlene sang the top line on the record.
  notes = tab.texts(css(".album .notes li"))
  expect notes[0]
    == "Teddy let the phone ring, and hasn't forgiven losing the top line in 1962 and the solo in 1965."
  expect notes.has("Age has taken 5 semitones off the top of every voice since 1962.")
  expect tab.texts(css(".history b")).join(" ")
    == "1962 1963 1965 1967 1969 1972 1974 1977 1979 1982 1982"
  tab.click(css(".history li:nth-child(8) button"))
  expect heading(tab) == "The remake" and tab.count(css(".album")) == 0
  expect tab.texts(css(".reactions li")) == ["Marlene −2", "Hollis +2"]
}

test "a download is named for the performance that was showing when it began" {
  set_time_limit(120s)
  tab = open_link("5-21")
  tab.click("Download this performance")
  tab.click("On to 1965")
  wait(2s)
  expect tab.downloads().map(file => file.name) == ["The Larkspurs - A Day Too Soon (1963).wav"]

  // The song lasts for 75 beats at 132 a minute, and the hall rings on, to make 35.5 seconds.
  expect tab.downloads()[0].body.size == 44 + 35_500 * 32 * 4
}

test "a double click on Begin doesn't also take the choice that appears under it" {
  tab = open_tab("/")
  tab.resize(1366, 900)
  tab.double_click("Begin")
  expect heading(tab) == "One good microphone"
}

test "a whole career can be played, with a drawn scene before each performance" {
  set_time_limit(180s)
  tab = open_saved(`{"seed":8}`)
  for decided in 0..11 {
    tab.click(css(".panel button.primary"))
    expect tab.count(css(".backstage .figure")) > 0 and tab.count(css(".performance")) == 0
    choose(tab, 1)
    expect decisions(tab) == decided + 1 and tab.count(css(".notes li")) > 0
    expect tab.is_visible("Pause")
  }

  expect heading(tab) == "The reunion concert"
  tab.click("Read the liner notes")
  expect tab.is_focused(css("#liner-notes"))
}

test "going backstage stops the song, and the next performance starts from the top" {
  tab = open_link("5-2")
  tab.click("Play from the hook")
  tab.click("On to 1963")
  tab.click("1962: The hit single")
  expect tab.texts(css(".words")) == ["Summer left its jacket on my chair"]
  expect tab.count(css(".words .sung")) == 0
}

test "every kind of screen fits a phone" {
  set_time_limit(120s)
  tab = open_link("5-21212010000")
  tab.resize(360, 740)
  expect not tab.overflows_horizontally(css("html"))
  tab.visit("/?career=5-212120100")
  expect not tab.overflows_horizontally(css("html"))
  tab.click("On to 1982")
  expect not tab.overflows_horizontally(css("html"))
}

test "pressing things at random breaks nothing" {
  set_time_limit(180s)
  tab = open_saved(`{"seed":5,"choices":[2,1,2,1]}`)
  tab.set_frame_rate(2)
  tab.run_random_steps(40)
}

test "an answer to a stale question takes nothing back" {
  tab = open_saved(`{"seed":5,"choices":[2,1]}`)
  tab.click("1962: The hit single")
  tab.click("Decide again")
  put_save(tab, `{"seed":5,"choices":[2,1,2]}`)
  tab.click("Go back")
  expect decisions(tab) == 3
}

test "agreeing to forget one group doesn't erase another that was saved meanwhile" {
  tab = open_saved(`{"seed":5,"choices":[2,1]}`)
  tab.click("New group, new song")
  expect tab.is_visible(
    "The Larkspurs will be forgotten, unless you've copied a link to their latest performance."
  )
  put_save(tab, `{"seed":9,"choices":[1,2,0,2,2]}`)
  tab.click("Start again")
  expect save_in(tab) == `{"seed":9,"choices":[1,2,0,2,2]}`
  expect heading(tab) == "The second show"
}

test "Back returns to what was decided in a linked career, after going to the player's own" {
  tab = open_saved(`{"seed":1,"choices":[0]}`)
  tab.visit("/?career=5-21")
  tab.click("On to 1965")
  choose(tab, 3)
  tab.click("Go to my own group")
  tab.click("Play")
  tab.back()
  expect tab.address() == "/?career=5-212"
  expect heading(tab) == "The Sunday night broadcast" and tab.is_visible("Play")
  tab.forward()
  expect heading(tab) == "The hit single" and tab.is_visible("New group, new song")
}
