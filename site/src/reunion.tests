// The reunion, when few come or none.
import test_tabs { css, wait }

import ./helpers {
  choices, choose, choose_last, heading, hints, open_link, peak, wait_out_double_click,
}
import ./people/founding { found }
import ./people/group { Group }
import ./state/game { Founders }

with test_tabs

// Without sound checks, singers who start with four hearts never all end with fewer than three. So
// these start with one.
type SoreFounders {}

SoreFounders is Founders {
  fn of(self, seed: Int) -> Group {
    var group = found(seed)
    for edit singer in group.singers { singer.goodwill = 1 }
    group
  }
}

test "everyone can say no, and the curtain still goes up" with Founders = SoreFounders {} {
  set_time_limit(120s)
  tab = open_link("5-222220221")
  tab.click("On to 1982")
  expect tab.texts(css(".speeches span")).filter(words => words.ends_with("? No.")).size == 5
  choose_last(tab)
  expect tab.attribute(css(".stage"), "aria-label") == "An empty stage"

  tab.click("On to the concert")
  expect tab.is_visible("Nobody came.") and tab.count(css(".backstage .figure")) == 0
  expect choices(tab) == ["Raise the curtain anyway"]
  choose(tab, 1)
  expect heading(tab) == "The reunion concert" and tab.is_visible("Pause")
  expect tab.address() == "/?career=5-22222022150"
}

test "a reunion that nobody attends has only gaps, and says why" with Founders = SoreFounders {} {
  set_time_limit(120s)
  tab = open_link("5-22222022150")
  expect tab.count(css(".stage .figure")) == 0 and tab.count(css(".stage .microphone")) == 5
  expect tab.count(css(".cover .missing")) == 5 and tab.count(css(".singer button")) == 0
  expect tab.texts(css(".job")) == List.filled(5, "said no to the reunion")
  expect tab.has_text(css(".album"), "You called five numbers, and nobody came.")

  // Five lines have lost their tune, and four their answer.
  expect tab.count(css(".roll .voice path")) == 0 and tab.count(css(".roll .gap")) == 9
  expect tab.count(css(".words.unsung")) == 1

  // Teddy and Hollis had walked out before the record was made, so their absence isn't news.
  expect tab.texts(css(".album .notes li")) == [
    "Gloria said no to the reunion, and hasn't forgiven the solo in 1965.",
    "Marlene said no to the reunion, and hasn't forgiven the ninety dates in 1972.",
    "Eugene said no to the reunion, and hasn't forgiven the lawyers in 1969.",
    "The label credits the song to all five.",
    "The top line is empty. Marlene is gone, and nobody else has the notes.",
    "The high harmony is empty. Gloria is gone, and nobody else has the notes.",
    "The bass part is empty. Eugene is gone, and nobody else has the notes.",
  ]
}

test "on an empty stage the drummer plays to the end, alone" with Founders = SoreFounders {} {
  set_time_limit(180s)
  tab = open_link("5-22222022150")
  tab.set_frame_rate(2)
  tab.click("Download this performance")
  wait(2s)

  // The first is where a long note would be, between two beats. The second has a snap of the drum.
  file = tab.downloads()[0]
  expect peak(file.body, 43, 45) < 300 and peak(file.body, 45, 47) > 1000

  tab.click("Play")
  wait(34s)
  expect tab.is_visible("Pause") and tab.count(css(".mouth")) == 0
  wait(2s)
  expect tab.is_visible("Play")
}

test "a real career can end with one singer, who has the whole tune and no backing" {
  set_time_limit(120s)
  tab = open_link("5-2221212023")
  tab.click("On to the concert")
  expect tab.texts(css(".speeches span")) == ["Just me, then. Well, I know how it goes."]
  expect choices(tab).size == 1
  choose(tab, 1)
  expect tab.attribute(css(".stage"), "aria-label") == "On stage: Marlene"
  expect tab.has_text(css(".album"), "You called five numbers, and only Marlene came.")
  expect tab.count(css(".roll .melody.seat-2 path")) == 39
  expect tab.count(css(".roll .voice path")) == 39 and tab.count(css(".roll .gap")) == 4
}

// The sound checks silence one singer after another, until nobody has three hearts.
test "a real career can end with nobody" {
  set_time_limit(120s)
  tab = open_link("1-1k73malcbd2k72malebd2k71lcbd2lcbe2k69be0k67be3k66be1k66be1k65ma")
  tab.click("On to 1982")
  choose_last(tab)
  expect tab.attribute(css(".stage"), "aria-label") == "An empty stage"
}

test "those who don't pick up aren't drawn, and can't be apologized to" {
  set_time_limit(120s)
  tab = open_link("7-212101022")
  tab.click("On to 1982")
  replies = tab.texts(css(".speeches span"))
  unanswered = ["Bernice", "Loretta"].map(name => {
    replies[tab.texts(css(".speeches b")).find(name) else panic("that singer wasn't called")]
  })

  expect unanswered == List.filled(2, "(It rings and rings.)")
  expect replies.size == 5 and tab.count(css(".backstage .figure")) == 3
  expect tab.texts(css(".panel h3")) == ["That's everyone who's coming."]
  expect choices(tab) == ["Book the rehearsal room"]
}

test "all five can come, and their concert can be heard again after the record" {
  set_time_limit(120s)
  tab = open_link("8-2002021100")
  tab.set_frame_rate(2)
  tab.click("On to the concert")
  expect choices(tab)[0] == "Desmond, the tenor" and choices(tab)[2] == "Gloria, the alto"
  usual = "Has known the words for twenty years."
  expect hints(tab) == ["Had it first, in the stairwell.", usual, "Had it last.", usual, usual]
  choose(tab, 3)
  expect tab.has_text(css(".album"), "You called five numbers, and all five came.")
  wait_out_double_click()
  tab.click("Hear them in 1962")
  expect heading(tab) == "The hit single"
  tab.click("Pause")
  tab.click("Hear the reunion")
  wait(2s)
  expect heading(tab) == "The reunion concert"
  expect tab.is_visible("Pause") and tab.count(css(".mouth")) > 0
}
