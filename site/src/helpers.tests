// What the page's tests share: ways to open a career, to press things, and to read what's shown.
// The helpers that play a career without a page are in story/playing.tests.
import json
import test_tabs { BrowserTab, css, open_blank_tab, open_tab, wait }

import ./story/saved { from_code }

// `code` is what follows "?career=" in a link.
pub fn open_link(code: Str) -> BrowserTab { open_tab("/?career={code}") }

pub fn open_sound_check(code: Str) -> BrowserTab {
  tab = open_link(code)
  tab.click("Sound check")
  tab
}

// Opens the page in a browser that has this save already.
pub fn open_saved(save: Str, address: Str = "/") -> BrowserTab {
  tab = open_blank_tab()
  put_save(tab, save)
  tab.visit(address)
  tab
}

// A page that's open takes this for another tab's save, unless it isn't heard.
pub fn put_save(tab: BrowserTab, save: Str, is_heard: Bool = true) {
  tab.store(:local, "career", save, is_heard: is_heard)
}

pub fn save_in(tab: BrowserTab) -> Text? { tab.stored(:local, "career") }

// The save that holds the same career as a link.
pub fn save_for(code: Str) -> Text {
  json.encode(from_code(code) else panic("that code is whole"))
}

// The target for one of a scene's choices, counting from 1.
pub fn choice(number: Int) -> Text { css(".choice:nth-child({number})") }

pub fn choose(tab: BrowserTab, number: Int) { tab.click(choice(number)) }

pub fn choose_last(tab: BrowserTab) { choose(tab, choices(tab).size) }

// Keeps the next press from being taken for the rest of a double click.
pub fn wait_out_double_click() { wait(600ms) }

// The target for a singer's row in the menu that's open.
pub fn option(name: Str) -> Text { css("[role=option][data-singer={name}]") }

pub fn give(tab: BrowserTab, name: Str, part: Str) {
  tab.click("Singer for the {part}")
  tab.click(option(name))
  wait_out_double_click()
}

pub fn heading(tab: BrowserTab) -> Text { tab.texts(css("#heading")).join("") }

pub fn is_heading_focused(tab: BrowserTab) -> Bool { tab.is_focused(css("#heading")) }

pub fn choices(tab: BrowserTab) -> List<Text> { tab.texts(css(".choice b")) }

pub fn hints(tab: BrowserTab) -> List<Text> { tab.texts(css(".choice small")) }

// How many of the records along the top have been made.
pub fn decisions(tab: BrowserTab) -> Int { tab.count(css(".timeline .made")) }

pub fn key(tab: BrowserTab) -> Text { tab.texts(css(".key")).join("").trim_prefix("Key of ") }

pub fn favors(tab: BrowserTab) -> Text { tab.texts(css(".favors")).join("") }

pub fn forecast(tab: BrowserTab) -> List<Text> { tab.texts(css(".forecast h3, .forecast li")) }

// Who has each backing part in the sound check, from the high harmony down.
pub fn lineup(tab: BrowserTab) -> List<Text> { tab.texts(css(".picker .named, .picker .theirs")) }

// Each singer's hearts, by seat.
pub fn hearts(tab: BrowserTab) -> List<Int> {
  List.filled_by(5, seat => tab.count(css(".singer.seat-{seat} .full")))
}

// The largest sample of a downloaded performance, between two times in tenths of a second.
pub fn peak(wav: [u8], from: Int, to: Int) -> Int {
  samples = List.filled_by((to - from) * 6400, i => wav.le16(44 + from * 12800 + 2 * i) else 0)
  samples.map(sample => Int(i16.wrap(sample)).abs()).max() else 0
}
