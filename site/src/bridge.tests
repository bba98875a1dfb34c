// A soloist who's about to lose the bridge, as the player is told of it.
import test_tabs { css }

import ./helpers { choices, choose, hints, open_link }

with test_tabs

test "a bridge that's offered to someone who walks out is said to be lost, and why" {
  set_time_limit(120s)
  tab = open_link("3-31011102")
  tab.click("On to 1979")
  expect choices(tab)[2] == "Spend it on one more year"
  expect hints(tab)[2] == "Bernice gets the year. Eugene loses the bridge. Odessa will walk out."

  choose(tab, 3)
  expect tab.texts(css("[aria-label=Bernice] .job")) == ["top line"]
  expect tab.count(css(".roll .melody")) == 5 and tab.count(css(".roll .melody.seat-2")) == 5
  expect tab.texts(css(".notes li"))
    .has("Eugene no longer has the bridge. It was offered to Odessa, who's gone.")
}

test "only the choice that takes the bridge from its soloist speaks of it" {
  tab = open_link("9-12022")
  tab.click("On to 1972")
  expect choices(tab)[1] == "Vernon takes the top line"
  expect hints(tab)[1].ends_with(". Marlene loses the bridge.")
  expect hints(tab).map(hint => hint.contains("bridge")) == [false, true, false]
}

test "a soloist with no other part has only the bridge" {
  expect open_link("8-2002").texts(css("[aria-label=Desmond] .job")) == ["only the bridge"]
}

test "a bridge that's offered to someone who has the top line is said to be lost, and why" {
  set_time_limit(120s)
  tab = open_link("8-200202110")
  tab.click("On to 1982")
  apology = choices(tab).find("Apologize to Gloria") else panic("that apology isn't offered")
  expect hints(tab)[apology]
    == "Face to face, and with the promise of a solo, it will be enough. Desmond loses the bridge."

  choose(tab, apology + 1)
  expect tab.texts(css(".notes li"))
    .has("Desmond no longer has the bridge. It was offered to Gloria, who has the top line.")
}
