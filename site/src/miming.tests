// What the page does where there's no sound.
import test_tabs { css, wait }

import ./helpers { choose, open_link }
import ./state/player { Speakers }

with test_tabs

const notice = "This browser can't play the sound here, so they're miming."

type NoSpeakers {}

NoSpeakers is Speakers {
  fn exist(self) -> Bool { false }
}

test "with no sound the singers mime the whole song, and the page says so"
    with Speakers = NoSpeakers {} {
  set_time_limit(120s)
  tab = open_link("5-212")
  tab.set_frame_rate(5)
  expect not tab.is_visible(notice)
  tab.click("Play from the second line")

  // These are the moments that readings.tests looks at with the sound on.
  wait(4400ms)
  expect tab.texts(css(".performance [role=status]")) == [notice]
  expect tab.count(css(".words .sung")) == 9 and tab.count(css(".mouth")) == 3
  wait(1800ms)
  expect tab.count(css(".mouth")) == 1 and tab.count(css("[data-singer=Hollis] .mouth")) == 1

  tab.click("Pause")
  wait(5s)
  expect tab.count(css(".mouth")) == 0
  tab.click("Play")

  // The second line starts 7.7 s into the 35.3 s, and 6.2 s more have gone.
  wait(21s)
  expect tab.is_visible("Pause")
  wait(1s)
  expect tab.is_visible("Play") and tab.count(css(".playhead")) == 0
}

test "with no sound a career goes on, and can still be downloaded" with Speakers = NoSpeakers {} {
  set_time_limit(120s)
  tab = open_link("5-2")
  tab.click("On to 1963")
  choose(tab, 2)
  expect tab.is_visible("Live at the Regal") and tab.is_visible(notice)
  tab.click("Pause")
  tab.click("Download this performance")
  wait(2s)
  expect tab.downloads().map(file => file.body.size) == [44 + 35_500 * 32 * 4]
}

test "with sound, nobody's said to be miming" {
  tab = open_link("5-212")
  tab.set_frame_rate(5)
  tab.click("Play")
  wait(2s)
  expect tab.count(css(".mouth")) > 0 and not tab.is_visible(notice)
}
