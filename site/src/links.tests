// A link opens what was sent, or else says that it couldn't.
import test_tabs { BrowserTab, css, open_blank_tab }

with test_tabs

const unreadable = "That link couldn't be read, so this is your own group."
const cut_short = "Part of that link couldn't be read, so the career stops here."

const own_save = `{"seed":5,"choices":[2]}`

fn opened(code: Str) -> BrowserTab {
  tab = open_blank_tab()
  tab.store(:local, "career", own_save)
  tab.visit("/?career={code}")
  tab
}

fn notices(tab: BrowserTab) -> List<Text> {
  all: List<Text> = [unreadable, cut_short]
  all.filter(notice => tab.is_visible(notice))
}

// The heading, the first lead, and whether the career is said to have come from a link.
fn shown(tab: BrowserTab) -> (Text, Text, Bool) {
  (
    tab.texts(css("#heading")).join(""),
    tab.texts(css(".singer.seat-0 h3")).join(""),
    tab.is_visible("Go to my own group"),
  )
}

test "a link at the end of a sentence opens the career that was sent" {
  tab = opened(each("6-2221.", "6-2221)."))
  expect shown(tab) == ("The Toledo Armory", "Pearl", true) and notices(tab) == []
}

test "a link with no choices opens in the stairwell" {
  tab = opened("6-")
  expect shown(tab) == ("Five singers, one song, twenty years", "Pearl", true)
  expect tab.has_text(css(".panel"), "You manage The Night Owls") and notices(tab) == []
}

test "a link that can't be read opens the listener's own career, and says so" {
  tab = opened(each("6-22x1", ""))
  expect shown(tab) == ("The hit single", "Teddy", false) and notices(tab) == [unreadable]
  expect tab.stored(:local, "career") == own_save
}

test "a link with a choice that isn't offered stops there, and says so until the next decision" {
  tab = opened("6-2291")
  expect shown(tab) == ("Live at the Regal", "Pearl", true) and notices(tab) == [cut_short]
  tab.click("On to 1965")
  expect notices(tab) == [cut_short]
  tab.click(css(".choice:first-child"))
  expect tab.address() == "/?career=6-220" and notices(tab) == []
  expect tab.stored(:local, "career") == own_save
}
