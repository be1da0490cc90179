// Steps and questions that the page tests share.
import test_tabs { BrowserTab, css }
import ../rules/helpers { at }

pub fn scrub_to(tab: BrowserTab, time: Str) { tab.type("Clock", "{at(time)}") }

pub fn clock(tab: BrowserTab) -> Text { tab.texts(css(".clock")).join("") }

// What the preview shows, from the top down.
pub fn headlines(tab: BrowserTab) -> List<Text> { tab.texts(css(".paper h3, .paper .hole")) }

// What the readers' chart says of each of a story's ribbons, such as "Lead, 20:00–22:30".
pub fn ribbons(tab: BrowserTab, headline: Str) -> List<Text> {
  labels =
    List.filled_by(tab.count(css(".ribbon")), i => tab.name_of(css(".ribbon:nth-of-type({i + 1})")))
  labels.filter_map(label => label.strip_prefix("{headline}: ").map(rest => "{rest}"))
}
