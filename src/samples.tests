// Made-up pages for the other tests. They're read by the real Python.
import ./address { Address }
import ./crawl { SavedPage }
import ./reader { Reader }
import ./report { Document }

// Returns a paragraph that shares no word with one on another topic. It begins a longer one on the
// same topic.
pub fn prose(topic: Str, word_count: Size = 100) -> Text {
  "<p>{List.filled_by(word_count, at => "{topic}{at}").join(" ")}</p>"
}

pub fn canonical(link: Str) -> Text { "<link rel=canonical href='{link}'>" }

pub fn refresh(link: Str) -> Text { "<meta http-equiv=refresh content='0; url={link}'>" }

pub fn alternate(language: Str, link: Str) -> Text {
  "<link rel=alternate hreflang={language} href='{link}'>"
}

// `link` may be relative to https://blog.example/. Reports show it as it's given here.
pub fn saved(link: Str, html: Str) -> SavedPage {
  home = Address.parse("https://blog.example/") else panic("the home page has an address")
  address = home.follow(link) else panic("a sample has an address")
  SavedPage { listed_as: link, address, markup: Reader.parse(html) }
}

pub fn documents(pages: [SavedPage]) -> List<Document> {
  report.documents(pages.sorted_by(page => page.address.text[..]))
}

// Returns a line for each document, with its address and then its aliases.
pub fn results(pages: [SavedPage]) -> List<Text> {
  documents(pages)
    .map(found => found.address + found.aliases.map(alias => " {alias.address}").join(""))
}

pub fn reasons_for(link: Str, pages: [SavedPage]) -> List<Text> {
  for found in documents(pages) {
    if found.address == link { return found.reasons.map(reason => reason.message) }
    if found.aliases.first_where(each => each.address == link) is some(alias) {
      return alias.reasons.map(reason => reason.message)
    }
  }

  panic("the page isn't in the report")
}
