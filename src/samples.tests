// Made-up pages for the other tests. They're read by the real Python.
import ./address { Address }
import ./crawl { SavedPage }
import ./reader { Reader }

// Returns a paragraph that shares no word with one on another topic. It begins a longer one on the
// same topic.
pub fn prose(topic: Str, word_count: Size = 100) -> Text {
  "<p>{List.filled_by(word_count, at => "{topic}{at}").join(" ")}</p>"
}

// `link` may be relative to https://blog.example/. Reports show it as it's given here.
pub fn saved(link: Str, html: Str) -> SavedPage {
  home = Address.parse("https://blog.example/") else panic("the home page has an address")
  address = home.follow(link) else panic("a sample has an address")
  SavedPage { listed_as: link, address, markup: Reader.parse(html) }
}
