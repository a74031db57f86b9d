// What's known about each page before any are merged.
import ./address { Address }
import ./content { Content }
import ./crawl { SavedPage }
import ./template

// A page's position in the crawl, which is sorted by address.
pub type PageId = Int

pub data Page { listed_as: Text, address: Address, content: Content }

pub fn examine(take saved: List<SavedPage>) -> List<Page> {
  claim result.size == (old saved).size

  template.remove(edit saved)
  saved.map(page => Page {
    listed_as: page.listed_as,
    address: page.address,
    content: Content.of(page.markup.title, page.markup.blocks),
  })
}
