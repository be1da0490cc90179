// Steps and questions that the page tests share.
import test_tabs { BrowserTab, css }
import ../rules/helpers { at }

pub fn scrub_to(tab: BrowserTab, time: Str) { tab.type("Clock", "{at(time)}") }

pub fn clock(tab: BrowserTab) -> Text { tab.texts(css(".clock")).join("") }

// What the preview shows, from the top down.
pub fn headlines(tab: BrowserTab) -> List<Text> { tab.texts(css(".paper h3, .paper .hole")) }
