// A soloist who's about to lose the bridge, as the player is told of it.
import test_tabs { css, open_tab }

with test_tabs

test "a bridge that's offered to someone who walks out is said to be lost, and why" {
  set_time_limit(120s)
  tab = open_tab("/?career=3-31011102")
  tab.click("On to 1979")
  expect tab.texts(css(".choice b"))[2] == "Spend it on one more year"
  expect tab.texts(css(".choice small"))[2]
    == "Bernice gets the year. Eugene loses the bridge. Odessa will walk out."

  tab.click(css(".choice:nth-child(3)"))
  expect tab.texts(css("[aria-label=Bernice] .job")) == ["top line"]
  expect tab.count(css(".roll .melody")) == 5 and tab.count(css(".roll .melody.seat-2")) == 5
  expect tab.texts(css(".notes li"))
    .has("Eugene no longer has the bridge. It was offered to Odessa, who's gone.")
}

test "only the choice that takes the bridge from its soloist speaks of it" {
  tab = open_tab("/?career=9-12022")
  tab.click("On to 1972")
  hints = tab.texts(css(".choice small"))
  expect tab.texts(css(".choice b"))[1] == "Vernon takes the top line"
  expect hints[1].ends_with(". Marlene loses the bridge.")
  expect hints.map(hint => hint.contains("bridge")) == [false, true, false]
}
