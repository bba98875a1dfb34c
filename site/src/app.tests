import test_tabs { css, open_tab, wait }

with test_tabs

test "the song plays, pauses, carries on and ends" {
  tab = open_tab("/")
  tab.set_frame_rate(10)
  expect tab.count(css(".stage .figure")) == 5 and tab.count(css(".mouth")) == 0
  tab.click("Play")
  wait(2s)
  expect tab.count(css(".mouth")) > 0
  tab.click("Pause")
  sung = tab.count(css(".words .sung"))
  wait(2s)
  expect tab.count(css(".mouth")) == 0 and tab.count(css(".words .sung")) == sung
  tab.click("Play")
  wait(33s)
  expect tab.is_visible("Pause")
  wait(1s)
  expect tab.is_visible("Play") and tab.count(css(".playhead")) == 0
}

test "a choice leads to a performance, and can be taken back" {
  tab = open_tab("/")
  tab.click("Begin")
  expect tab.is_visible("Who sings the top line?") and tab.is_focused(css("#heading"))
  tab.click(css(".choice:nth-child(5)"))
  expect tab.is_visible("The hit single") and tab.is_visible("Pause")
  tab.click("Decide again")
  expect tab.is_visible("Who sings the top line?") and tab.is_disabled("1963: Live at the Regal")
}

test "listening closely to a singer dims the others' notes, until it's pressed again" {
  tab = open_tab("/")
  headphones = css(".singer.seat-1 button")
  tab.click(headphones)
  expect tab.count(css(".voice.dimmed")) == 20 and tab.count(css(".voice.seat-1.dimmed")) == 0
  tab.click(headphones)
  expect tab.count(css(".voice.dimmed")) == 0
}
