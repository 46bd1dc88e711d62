// Reading what the page says.
import test_tabs { BrowserTab, css }

pub fn cabinet(tab: BrowserTab) -> List<Text> { tab.texts(css(".cabinet h3")) }

pub fn status(tab: BrowserTab) -> Text { tab.texts(css(".nursery [role=status]")).join("") }

pub fn wishes(tab: BrowserTab) -> List<Text> { tab.texts(css(".wishes strong")) }

pub fn album_numbers(tab: BrowserTab) -> List<Text> { tab.texts(css(".album .request-number")) }

pub fn open_numbers(tab: BrowserTab) -> List<Int> {
  tab.texts(css(".desk .request-number")).filter_map(text => text.strip_prefix("No. ")?.to_int())
}

pub fn purse(tab: BrowserTab) -> Int? {
  tab.texts(css(".purse"))[0].strip_prefix("Purse: ")?.cut(' ').0.to_int()
}

// Which of the six in a list, counting from 1, have this in them.
pub fn places_with(tab: BrowserTab, list: Str, part: Str) -> List<Int> {
  [1, 2, 3, 4, 5, 6].filter(place => tab.count(css("{list} > li:nth-child({place}) {part}")) > 0)
}
