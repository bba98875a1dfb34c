// Nothing that the player has decided is lost, unless they were shown it and let it go.
import test_tabs { BrowserTab, css, open_blank_tab, open_tab }

import ./helpers {
  choice, choose, decisions, heading, key, open_link, open_saved, put_save, save_in,
}

with test_tabs

// Each way to write the save: what it starts as, and what's pressed.
fn ways_to_save() -> List<(Text, List<Text>)> {
  checked = `{"seed":5,"choices":[2,1],"sound_checks":[[2,{"tonic":60}]]}`
  (begun, fresh) = (`{"seed":5,"choices":[2,1]}`, `{"seed":5,"choices":[]}`)
  [
    (begun, ["On to 1965", choice(1)]),
    (begun, ["Decide again"]),
    (begun, ["1962: The hit single", "Decide again", "Go back"]),
    (begun, ["New group, new song", "Start again"]),
    (begun, ["Sound check", "Higher"]),
    (checked, ["Sound check", "Clear"]),
    (fresh, ["Begin", choice(1)]),
    (fresh, ["New group, new song"]),
  ]
}

test "a press never saves over what another tab has saved since the page offered it" {
  set_time_limit(180s)
  (save, presses) = ways_to_save()[each(0..8)]
  newer = each(`{"seed":5,"choices":[2,1,2,1]}`, `{"seed":9,"choices":[1,2,0,2]}`)
  tab = open_saved(save)
  last = presses[presses.size - 1]
  for target in presses[..presses.size - 1] { tab.click(target) }

  // News of the save moves the page on, so only a question that's open can be answered after it.
  is_asking = tab.count(css("dialog[open]")) == 1
  put_save(tab, newer, is_heard: is_asking and each(true, false))
  tab.click(last)
  expect save_in(tab) == newer
  expect heading(tab) == "The Toledo Armory" and tab.is_visible("Play")
}

test "each of those presses is saved if no other tab has been at work" {
  set_time_limit(120s)
  (save, presses) = ways_to_save()[each(0..8)]
  tab = open_saved(save)
  for target in presses { tab.click(target) }
  expect save_in(tab) != save
  shown = (decisions(tab), tab.texts(css(".singer h3")))
  tab.reload()
  expect (decisions(tab), tab.texts(css(".singer h3"))) == shown
}

test "a career goes on when the browser can't save it, and is saved once it can" {
  set_time_limit(120s)
  tab = open_saved(`{"seed":5,"choices":[2]}`)
  tab.set_storage_full(true)
  for year in [1963, 1965, 1967] {
    if year == 1967 {
      expect tab.is_visible("Your changes couldn't be saved on this device.")
      tab.set_storage_full(false)
    }

    tab.click("On to {year}")
    choose(tab, 1)
  }

  expect save_in(tab) == `{"seed":5,"choices":[2,0,0,0]}`
}

test "no control loses a linked career for good, apart from Decide again" {
  set_time_limit(180s)
  tab = open_saved(`{"seed":1,"choices":[0]}`)
  tab.set_frame_rate(2)
  link = "/?career=5-21"

  // The keyboard reaches every control, so this tries any that's added later too.
  tab.visit(link)
  count = tab.count(css("button:enabled, a[href]"))
  expect count >= 19
  for place in 1..=count {
    tab.visit("/")
    tab.visit(link)
    for _ in 0..place { tab.press("tab") }
    expect tab.count(css("button:focus, a:focus")) == 1
    if tab.is_focused("Decide again") { continue }
    tab.press("enter")
    if tab.address() != link { tab.back() }
    expect tab.address() == link and decisions(tab) == 2
  }

  expect save_in(tab) == `{"seed":1,"choices":[0]}`
}

// The group's name and song, and who's in it.
fn group_shown(tab: BrowserTab) -> List<Text> {
  tab.texts(css(".panel .narration")) + tab.texts(css(".singer h3")) + tab.texts(css(".words"))
}

test "a first group is still there after a reload, and in a second tab" {
  tab = open_tab("/")
  met = group_shown(tab)
  tab.reload()
  expect group_shown(tab) == met
  expect group_shown(open_tab("/")) == met
}

// A browser that has this save, or none, and has come to the player's own group in one of four
// ways.
fn arrival(save: Text?, way: Int) -> BrowserTab {
  tab = open_blank_tab()
  if save is some(text) { put_save(tab, text) }
  match way {
    0 => tab.visit("/")
    1 => tab.visit("/?career=6-22x1")
    else => {
      tab.visit(if way == 2 { "/?career=6-2221" } else { "/?career=6-2291" })
      expect save_in(tab) == save
      tab.click("Go to my own group")
    }
  }

  tab
}

test "however the player comes to their own group, it's kept, and no save is replaced" {
  set_time_limit(240s)
  saves: List<Text?> = [
    none,
    "",
    "\{",
    `{"seed":"five"}`,
    `{ "seed": 5, "choices": [2, 9], "new": 1 }`,
  ]
  save = saves[each(0..5)]
  tab = arrival(save, each(0..4))
  met = group_shown(tab)
  tab.reload()
  expect group_shown(tab) == met and group_shown(open_tab("/")) == met
  expect save is none or save_in(tab) == save
}

test "a first group isn't saved over what another tab has saved unnoticed" {
  set_time_limit(120s)
  newer = each(`{"seed":9,"choices":[1,2,0,2]}`, "\{")
  tab = open_link("6-2221")
  put_save(tab, newer, is_heard: false)
  tab.click("Go to my own group")
  expect save_in(tab) == newer
  met = group_shown(tab)
  tab.reload()
  expect group_shown(tab) == met
}

test "two tabs that began on links come to the same first group" {
  (first, second) = (open_link("6-2221"), open_link("5-2"))
  first.click("Go to my own group")
  met = group_shown(first)
  second.click("Go to my own group")
  expect group_shown(first) == met and group_shown(second) == met
}

test "the group that's shown over an unreadable save is the one that a decision saves" {
  tab = open_saved("\{")
  names = tab.texts(css(".singer h3"))
  tab.click("Begin")
  choose(tab, 1)
  tab.reload()
  expect tab.texts(css(".singer h3")) == names and decisions(tab) == 1
}

test "new players get different groups" {
  expect group_shown(open_tab("/")) != group_shown(open_tab("/", browser: "phone"))
}

test "a first group that can't be saved isn't lost by going back to a link and forward again" {
  set_time_limit(120s)
  tab = open_link("6-2221")
  tab.set_storage_full(true)
  tab.click("Go to my own group")
  tab.click("Begin")
  choose(tab, 1)
  decided = group_shown(tab)
  tab.back()
  tab.forward()
  expect group_shown(tab) == decided and decisions(tab) == 1
}

test "a decision isn't saved over a sound check that another tab has saved unnoticed" {
  tab = open_saved(`{"seed":5,"choices":[2]}`)
  tab.click("On to 1963")
  newer = `{"seed":5,"choices":[2],"sound_checks":[[1,{"tonic":60}]]}`
  put_save(tab, newer, is_heard: false)
  choose(tab, 1)
  expect save_in(tab) == newer and key(tab) == "C"
}

test "a reload comes back to the latest performance, without playing it" {
  tab = open_tab("/")
  tab.click("Begin")
  choose(tab, 2)
  notes = tab.texts(css(".notes li"))
  tab.reload()
  expect heading(tab) == "The hit single" and tab.is_visible("Play")
  expect tab.texts(css(".notes li")) == notes
}

test "a mangled link or save is played as far as it makes sense" {
  tab = open_saved(`{"seed":5,"choices":[2,9,9]}`)
  tab.click("On to 1963")
  choose(tab, 1)
  expect heading(tab) == "Live at the Regal"
  tab.visit("/?career=nonsense")
  expect heading(tab) == "Live at the Regal"
  put_save(tab, "\{")
  tab.reload()
  expect tab.is_visible("Begin")
}

test "going back past later decisions asks first, and so does a new group" {
  tab = open_saved(`{"seed":5,"choices":[2,1,2]}`)
  tab.click("1962: The hit single")
  tab.click("Decide again")
  expect tab.is_visible("You'll lose the 2 decisions that you made after it.")
  tab.press("escape")
  expect decisions(tab) == 3
  tab.click("1963: Live at the Regal")
  tab.click("Decide again")
  tab.click("Go back")
  expect heading(tab) == "The small print" and decisions(tab) == 1
  tab.click("New group, new song")
  tab.click("Start again")
  expect tab.is_visible("Begin") and decisions(tab) == 0
}

test "starting again says which link keeps the group" {
  tab = open_saved(`{"seed":6,"choices":[2,2,2]}`)
  tab.click("New group, new song")
  expect tab.is_visible(
    "The Night Owls will be forgotten, unless you've copied a link to their latest performance."
  )
}

test "a decision in one tab moves another on, so a scene can't be decided twice" {
  set_time_limit(120s)
  first = open_saved(`{"seed":5,"choices":[2]}`)
  second = open_tab("/")
  first.click("On to 1963")
  second.click("On to 1963")
  choose(first, 1)
  expect heading(second) == "Live at the Regal" and second.is_visible("Play")
}

test "an answer to a stale question takes nothing back" {
  tab = open_saved(`{"seed":5,"choices":[2,1]}`)
  tab.click("1962: The hit single")
  tab.click("Decide again")
  put_save(tab, `{"seed":5,"choices":[2,1,2]}`)
  tab.click("Go back")
  expect decisions(tab) == 3
}

test "agreeing to forget one group doesn't erase another that was saved meanwhile" {
  tab = open_saved(`{"seed":5,"choices":[2,1]}`)
  tab.click("New group, new song")
  expect tab.is_visible(
    "The Larkspurs will be forgotten, unless you've copied a link to their latest performance."
  )
  put_save(tab, `{"seed":9,"choices":[1,2,0,2,2]}`)
  tab.click("Start again")
  expect save_in(tab) == `{"seed":9,"choices":[1,2,0,2,2]}`
  expect heading(tab) == "The second show"
}
