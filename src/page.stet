// What's known about each page before any are merged.
import ./address { Address }
import ./content { Content }
import ./crawl { SavedPage }
import ./declarations { Declarations }
import ./editions
import ./forms { Form }
import ./lists
import ./overlaps { Overlaps }
import ./roundups { Roundup }
import ./template
import ./translations

// A page's position in the crawl, which is sorted by address.
pub type PageId = Int

pub data Page {
  listed_as: Text,
  address: Address,
  content: Content,
  form: Form,
  declared: Declarations,
  landing: PageId,  // Where its address leads, which is to itself unless it's a notice.
  translations: Set<PageId>,
  nearest_editions: List<PageId>,  // The pages with translations that it may be a copy of.
  roundup: Roundup?,
  only_lists_post: Bool = false,
  ruled_target: PageId? = none,  // The page that it's ruled to be a copy of.
  ruled_apart: Set<PageId> = Set(),
}

pub fn Page.likeness(self, other: Page) -> Int { @content.phrases.likeness(other.content.phrases) }

// Returns true if it's neither a notice nor a page that only lists a post.
pub fn Page.is_post(self) -> Bool { not @declared.is_notice and not @only_lists_post }

pub spec fn Page.quotes(self, other: PageId) -> Bool {
  @roundup is some(roundup) and roundup.quoted.has(other)
}

pub spec fn have_own_addresses(pages: [Page]) -> Bool {
  every j in 0..pages.size {
    every i in 0..j { pages[i].address != pages[j].address }
  }
}

spec fn are_distinct(addresses: [Address]) -> Bool {
  every j in 0..addresses.size {
    every i in 0..j { addresses[i] != addresses[j] }
  }
}

// `addresses` has each page's, in order.
pub fn ids_by_address(take addresses: List<Address>) -> Map<Address, PageId> {
  claim if are_distinct(old addresses) {
    every id, address in old addresses { result.get(address) == id }
  }

  var ids = Map<Address, PageId>()
  for id, address in take addresses { ids[address] = id }
  ids
}

pub fn examine(take saved: List<SavedPage>) -> (List<Page>, Overlaps) {
  claim result.0.map(page => page.listed_as) == (old saved).map(page => page.listed_as)
  claim result.0.map(page => page.address) == (old saved).map(page => page.address)

  // Notices are merged whatever their text, so a page with much to say mustn't be taken for one.
  claim every page in result.0 {
    if page.declared.is_notice { page.content.word_count <= 50 }
  }

  // No declared translation is overlooked.
  claim translations.overlooks_none(
    result.0.map(page => page.translations),
    result.0.map(page => page.declared),
  )

  claim every id, page in result.0 { not page.quotes(id) }
  claim every page in result.0 {
    if page.form is :several_articles(_) { page.roundup is not none }
  }

  template.remove(edit saved)
  contents = saved.map(page => Content.of(page.markup))
  found_forms = forms.find(contents, saved)
  overlaps = Overlaps.of(contents)
  found_roundups = roundups.find(contents, found_forms, overlaps)

  ids = ids_by_address(saved.map(page => page.address))
  declared = saved.map(page => Declarations.of(page, ids))
  landings = declarations.landings(declared)
  translated = translations.find(declared, landings)
  nearest =
    List.filled_by(saved.size, id => editions.nearest(id, contents, declared, translated, overlaps))

  spec all_contents = contents
  var pages = List<Page>()
  for id, content in take contents {
    invariant pages.size == id
    invariant every done, page in pages {
      page.listed_as == saved[done].listed_as
        and page.address == saved[done].address
        and identical(page.content, all_contents[done])
        and identical(page.form, found_forms[done])
        and identical(page.declared, declared[done])
        and identical(page.translations, translated[done])
        and identical(page.roundup, found_roundups[done])
    }

    pages.push(Page {
      listed_as: saved[id].listed_as,
      address: saved[id].address,
      content,
      form: found_forms[id],
      declared: declared[id],
      landing: landings[id],
      translations: translated[id],
      nearest_editions: nearest[id],
      roundup: found_roundups[id],
    })
  }

  lists.mark(edit pages, overlaps)
  prove identical(pages.map(page => page.translations), translated)
  prove identical(pages.map(page => page.declared), declared)
  (pages, overlaps)
}
