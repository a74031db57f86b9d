// Made-up pages for the other tests. They're read by the real Python.
import ./address { Address }
import ./content { Content }
import ./crawl { SavedPage }
import ./page
import ./reader { Reader }
import ./report { Document, Report }
import ./rulings { Line }
import ./sameness { Difference }

// Returns a paragraph that shares no word with one on another topic. It begins a longer one on the
// same topic.
pub fn prose(topic: Str, word_count: Size = 100) -> Text {
  "<p>{List.filled_by(word_count, at => "{topic}{at}").join(" ")}</p>"
}

pub fn post_on(topic: Str, word_count: Size) -> Text {
  "<h2>On {topic}</h2>{prose(topic, word_count)}"
}

pub fn rye_post(title: Str = "Rye") -> Text { "<title>{title}</title><h1>Rye</h1>{prose("rye")}" }

// Returns a page that only lists that post, below `top`.
pub fn rye_archive(top: Str = "<title>May</title>") -> Text { "{top}<h2>Rye</h2>{prose("rye")}" }

pub fn canonical(link: Str) -> Text { "<link rel=canonical href='{link}'>" }

pub fn refresh(link: Str) -> Text { "<meta http-equiv=refresh content='0; url={link}'>" }

pub fn robots(content: Str) -> Text { "<meta name=robots content='{content}'>" }

pub fn alternate(language: Str, link: Str) -> Text {
  "<link rel=alternate hreflang={language} href='{link}'>"
}

fn address_of(link: Str) -> Address {
  home = Address.parse("https://blog.example/") else panic("the home page has an address")
  home.follow(link) else panic("a sample has an address")
}

// `link` may be relative to https://blog.example/. Reports show it as it's given here.
pub fn saved(link: Str, html: Str) -> SavedPage {
  SavedPage { listed_as: link, address: address_of(link), markup: Reader.parse(html) }
}

pub fn content_of(html: Str) -> Content { Content.of(Reader.parse(html)) }

// Parses lines of rulings whose addresses may be relative too.
fn rulings_of(ruled: [Text]) -> List<Line> {
  lines = ruled.map(line => {
    words = line.words().list()
    words[0] + words[1..].map(link => " {address_of(link).text}").join("")
  })

  rulings.parse(lines.join("\n"))
}

pub fn report_on(pages: [SavedPage], ruled: [Text]) -> Report {
  Report.of(pages.sorted_by(page => page.address.text[..]), rulings_of(ruled))
}

pub fn documents(pages: [SavedPage], ruled: [Text] = []) -> List<Document> {
  report_on(pages, ruled).documents
}

// The document's own address comes first.
pub fn addresses(document: Document) -> List<Text> {
  [document.address] + document.aliases.map(alias => alias.address)
}

// Returns a line for each document, with its address and then its aliases.
pub fn results(pages: [SavedPage], ruled: [Text] = []) -> List<Text> {
  documents(pages, ruled).map(found => addresses(found).join(" "))
}

// Returns the lines that the command prints.
pub fn outline(pages: [SavedPage], ruled: [Text] = []) -> List<Text> {
  documents(pages, ruled).map(found => found.outline()).join("").lines().map(line => "{line}")
}

pub fn reasons_for(link: Str, pages: [SavedPage], ruled: [Text] = []) -> List<Text> {
  for found in documents(pages, ruled) {
    if found.address == link { return found.reasons.map(reason => reason.message) }
    if found.aliases.first_where(each => each.address == link) is some(alias) {
      return alias.reasons.map(reason => reason.message)
    }
  }

  panic("the page isn't in the report")
}

// Returns why two pages on one host aren't the same document, or none if they may be.
pub fn compare(first: Str, second: Str, is_claimed: Bool) -> Difference? {
  sameness.difference(page.examine([saved("/a", first), saved("/b", second)]).0, 0, 1, is_claimed)
}
