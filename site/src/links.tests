// A link opens what was sent, or else says that it couldn't.
import test_tabs { BrowserTab, css }

import ./helpers { choose, decisions, heading, key, open_saved, save_in }
import ./story/playing { linked_career }

with test_tabs

const unreadable = "That link couldn't be read, so this is your own group."
const cut_short = "Part of that link couldn't be read, so the career stops here."

const own_save = `{"seed":5,"choices":[2]}`

// Follows a link, as someone who has a career of their own.
fn opened(code: Str) -> BrowserTab { open_saved(own_save, address: "/?career={code}") }

fn notices(tab: BrowserTab) -> List<Text> {
  all: List<Text> = [unreadable, cut_short]
  all.filter(notice => tab.is_visible(notice))
}

// The heading, the first lead, and whether the career is said to have come from a link.
fn shown(tab: BrowserTab) -> (Text, Text, Bool) {
  (heading(tab), tab.texts(css(".singer.seat-0 h3")).join(""), tab.is_visible("Go to my own group"))
}

test "a link at the end of a sentence opens the career that was sent" {
  tab = opened(each("6-2221.", "6-2221)."))
  expect shown(tab) == ("The Toledo Armory", "Pearl", true) and notices(tab) == []
}

test "a link with no choices opens in the stairwell" {
  tab = opened("6-")
  expect shown(tab) == ("Five singers, one song, twenty years", "Pearl", true)
  expect tab.has_text(css(".panel"), "You manage The Night Owls") and notices(tab) == []
}

test "a link that can't be read opens the listener's own career, and says so" {
  tab = opened(each("6-22x1", ""))
  expect shown(tab) == ("The hit single", "Teddy", false) and notices(tab) == [unreadable]
  expect save_in(tab) == own_save
}

test "a link with a choice that isn't offered stops there, and says so until the next decision" {
  tab = opened("6-2291")
  expect shown(tab) == ("Live at the Regal", "Pearl", true) and notices(tab) == [cut_short]
  tab.click("On to 1965")
  expect notices(tab) == [cut_short]
  choose(tab, 1)
  expect tab.address() == "/?career=6-220" and notices(tab) == []
  expect save_in(tab) == own_save
}

test "wherever a link is damaged, the page plays just what it spells, or else has a notice" {
  set_time_limit(240s)
  (whole, at) = ("6-2221", each(0, 1, 2, 4, 6))
  stray = each(".", "?!", ",;:", "x", "9", "-", "%20", "%FF", "00000000", "99999999999999999999")
  code = "{whole[..at]}{stray}{whole[at..]}"
  tab = opened(code)
  tab.click("Copy a link")
  played = code_copied(tab)
  meant = if at == whole.size and stray is "." | "?!" | ",;:" { whole } else { code }
  expect notices(tab)
    == if not shown(tab).2 {
      [unreadable]
    } else if played != meant.trim_prefix("00000000") {
      [cut_short]
    } else {
      []
    }

  expect meant != whole or played == whole
  expect save_in(tab) == own_save
}

test "a twelfth choice is damage, and eleven aren't" {
  set_time_limit(120s)
  expect notices(opened("5-21212010000")) == []
  tab = opened("5-212120100000")
  expect shown(tab).0 == "The reunion concert" and notices(tab) == [cut_short]
}

test "a notice stays while the player listens, and a reload after a decision doesn't bring it back" {
  set_time_limit(120s)
  (code, notice) = each(("6-22x1", unreadable), ("6-29", cut_short))
  tab = opened(code)
  tab.click("1962: The hit single")
  tab.click("On to 1963")
  expect notices(tab) == [notice]
  choose(tab, 1)
  expect shown(tab).0 == "Live at the Regal" and notices(tab) == []
  tab.reload()
  expect shown(tab).0 == "Live at the Regal" and notices(tab) == []
}

test "a notice goes when its career is left, and Back to the link brings both again" {
  tab = opened("6-2291")
  tab.click("Go to my own group")
  expect shown(tab) == ("The hit single", "Teddy", false) and notices(tab) == []
  tab.back()
  expect shown(tab) == ("Live at the Regal", "Pearl", true) and notices(tab) == [cut_short]

  tab.visit("/?career=nonsense")
  tab.click("New group, new song")
  expect notices(tab) == [unreadable]
  tab.click("Start again")
  expect tab.is_visible("Begin") and notices(tab) == []
}

test "a damaged save isn't blamed on a link" {
  tab = open_saved(each(`{"seed":5,"choices":[2,9]}`, "\{"), address: each("/", "/?from=a-friend"))
  expect not shown(tab).2 and notices(tab) == []
}

test "a link with a sound check plays it, and copies it only with its own year or a later one" {
  set_time_limit(120s)
  tab = opened("6-2k68221ma.")
  expect notices(tab) == [] and tab.texts(css(".singer.seat-0 .job")) == ["middle harmony"]
  tab.click("1962: The hit single")
  expect key(tab) == "A♭"
  tab.click("Copy a link")
  expect (tab.copied() else "").ends_with("/?career=6-2k68")
}

// These have a key that's too high, the lead on a harmony, a part out of reach, and two parts for
// one singer.
test "a link with a sound check that isn't allowed stops there, sung their way" {
  set_time_limit(120s)
  tab = opened("6-2221{each("k68ma", "mc", "hamd", "hama")}{each("", "01")}")
  expect shown(tab) == ("The Toledo Armory", "Pearl", true) and notices(tab) == [cut_short]
  expect tab.texts(css(".singer.seat-0 .job")) == ["no regular part"]
  expect key(tab) == "E♭"
  tab.click("Copy a link")
  expect (tab.copied() else "").ends_with("/?career=6-2221")
  tab.click("On to 1969")
  choose(tab, 1)
  expect tab.address() == "/?career=6-22210" and notices(tab) == []
  expect save_in(tab) == own_save
}

test "a link stops where it asks for a fourth favor, or for a sound check in the stairwell" {
  set_time_limit(120s)
  expect notices(opened("6-2221hamb0ma20")) == []
  (code, reached) = each(
    ("6-2221hamb0ma2ma0", "The oldies revue"),
    ("6-ma2", "Five singers, one song, twenty years"),
  )
  tab = opened(code)
  expect shown(tab).0 == reached and notices(tab) == [cut_short]
}

const copied = "Copied. Anyone who opens it will hear this performance."

fn code_copied(tab: BrowserTab) -> Text { (tab.copied() else "").cut('=').1 else "" }

// Returns the message, which it dismisses.
fn copy_link(tab: BrowserTab) -> Text {
  tab.click("Copy a link")
  message = tab.texts(css(".toast")).join("").trim_suffix("×").trim()
  tab.click(css(".toast button"))
  message
}

test "a link from an earlier year says how many decisions it leaves out" {
  set_time_limit(120s)
  tab = opened("6-20000000000")
  tab.set_frame_rate(2)
  expect copy_link(tab) == copied and code_copied(tab) == "6-20000000000"
  tab.click("Hear them in 1962")
  expect copy_link(tab) == "{copied} It leaves out 10 later decisions."
  expect code_copied(tab) == "6-2"

  tab.visit("/?career=6-222")
  tab.click("1963: Live at the Regal")
  expect copy_link(tab) == "{copied} It leaves out 1 later decision."
  expect code_copied(tab) == "6-22"
}

// These are the player's own career, a whole one with sound checks, and one whose link is damaged.
test "from any year, a link loses just the decisions that it's said to" {
  set_time_limit(180s)
  tab = open_saved(
    `{"seed":5,"choices":[2,1,2,1]}`,
    address: each("/", "/?career=6-2k62221ha0000000", "/?career=6-22291"),
  )
  tab.set_frame_rate(2)
  expect decisions(tab) >= 3
  for year in 1..=decisions(tab) {
    tab.click(css(".timeline button:nth-child({year})"))
    message = copy_link(tab)
    lost = decisions(tab) - linked_career(code_copied(tab)).takes.size
    expect message == match lost {
      0 => copied
      1 => "{copied} It leaves out 1 later decision."
      else => "{copied} It leaves out {lost} later decisions."
    }
  }
}

test "a link plays someone else's career, and leaves the player's own alone" {
  tab = open_saved(`{"seed":1,"choices":[0]}`)
  tab.visit("/?career=5-21")
  expect heading(tab) == "Live at the Regal" and not tab.is_visible("New group, new song")
  tab.click("On to 1965")
  choose(tab, 3)
  expect tab.address() == "/?career=5-212"
  tab.click("Go to my own group")
  expect heading(tab) == "The hit single" and tab.is_visible("New group, new song")
  tab.reload()
  expect heading(tab) == "The hit single"
}

test "Back returns to what was decided in a linked career, after going to the player's own" {
  tab = open_saved(`{"seed":1,"choices":[0]}`)
  tab.visit("/?career=5-21")
  tab.click("On to 1965")
  choose(tab, 3)
  tab.click("Go to my own group")
  tab.click("Play")
  tab.back()
  expect tab.address() == "/?career=5-212"
  expect heading(tab) == "The Sunday night broadcast" and tab.is_visible("Play")
  tab.forward()
  expect heading(tab) == "The hit single" and tab.is_visible("New group, new song")
}

test "the copied link is to the performance that's shown" {
  tab = open_saved(`{"seed":5,"choices":[2,1,2]}`)
  tab.click("1963: Live at the Regal")
  tab.click("Copy a link")
  expect (tab.copied() else "").ends_with("/?career=5-21")
}
