// What's known about each page before any are merged.
import ./address { Address }
import ./content { Content }
import ./crawl { SavedPage }
import ./overlaps { Overlaps }
import ./template

// A page's position in the crawl, which is sorted by address.
pub type PageId = Int

pub data Page { listed_as: Text, address: Address, content: Content }

pub fn Page.likeness(self, other: Page) -> Int { @content.phrases.likeness(other.content.phrases) }

pub fn examine(take saved: List<SavedPage>) -> (List<Page>, Overlaps) {
  claim result.0.size == (old saved).size

  template.remove(edit saved)
  contents = saved.map(page => Content.of(page.markup.title, page.markup.blocks))
  overlaps = Overlaps.of(contents)

  var pages = List<Page>()
  for id, content in take contents {
    pages.push(Page { listed_as: saved[id].listed_as, address: saved[id].address, content })
  }

  (pages, overlaps)
}
