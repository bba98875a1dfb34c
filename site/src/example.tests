// The example in README.md, step by step.
import test_tabs { BrowserTab, css, wait }

import ./helpers { favors, forecast, give, heading, key, open_link }

with test_tabs

fn singing(tab: BrowserTab) -> List<Text> {
  names: List<Text> = ["Pearl", "Connie", "Marlene", "Vernon", "Desmond"]
  names.filter(name => tab.count(css("[data-singer={name}] .mouth")) > 0)
}

// The first line's answer is sung from 5.9 s to 7.7 s, and Compare's second half is 7.7 s later.
test "the README's example runs as it's shown" {
  set_time_limit(120s)
  tab = open_link("6-2221")
  tab.set_frame_rate(5)
  expect heading(tab) == "The Toledo Armory" and tab.has_text(css(".stage"), "The Night Owls")

  tab.click("Play")
  expect tab.texts(css(".words")) == ["Rain is writing letters on the street"] and key(tab) == "E♭"
  wait(6300ms)
  expect singing(tab) == [] and tab.is_visible("Pause")
  expect tab.texts(css(".notes li")).has(
    "The middle harmony is empty. Marlene has moved to the top line, and Pearl won't cover for a rival."
  )

  tab.click("Sound check")
  give(tab, "Pearl", "middle harmony")
  expect favors(tab) == "2 favors left"
  expect forecast(tab).has("Pearl will gain a heart, for getting to sing.")

  tab.click("Compare the first line")
  wait(6300ms)
  expect tab.texts(css(".comparing .heard")) == ["Their way"] and singing(tab) == []
  wait(7700ms)
  expect tab.texts(css(".comparing .heard")) == ["Your way"] and singing(tab) == ["Pearl"]

  tab.click("Go to my own group")
  expect tab.is_visible("Begin")
}
