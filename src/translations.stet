// Which pages are declared to be translations of each other.
import ./declarations { Declarations }
import ./page { PageId }

// In "pt-BR", "pt" is the primary language and "br" is the variant.
pub data Language { primary: Text, variant: Text? }

// Returns none for a tag that names no language.
pub fn Language.parse(tag: Str) -> Language? {
  spelling = tag.trim().lower_ascii().replace("_", "-")
  if spelling is "" | "und" | "x-default" { return none }
  (primary, variant) = spelling.cut('-')
  Language { primary, variant }
}

// "en" may be "en-GB", but "en-US" isn't.
pub fn Language.differs_from(self, other: Language) -> Bool {
  @primary != other.primary
    or (@variant is not none and other.variant is not none and @variant != other.variant)
}

// One hreflang link to a page in the crawl.
pub data Edition { language: Language, page: PageId }

// Returns each page's translations. One page's word is enough, even if it's neither of the two,
// since a translation that's wrongly merged is lost to its readers.
pub fn find(declared: [Declarations], landings: [PageId]) -> List<Set<PageId>> {
  var found = List.filled(declared.size, Set<PageId>()), lists = Set<List<Edition>>()
  for id, page in declared {
    editions = follow_moves(page.editions, landings)
    lists.add(editions)
    if page.editions.any(edition => edition.page == id) { continue }
    for edition in editions {
      if not may_be_copy(page, edition, declared[edition.page]) {
        found[id].add(edition.page)
        found[edition.page].add(id)
      }
    }
  }

  for editions in lists {
    for a in editions {
      for b in editions {
        if a.page != b.page and a.language != b.language { found[a.page].add(b.page) }
      }
    }
  }

  found
}

// An edition that has moved is also at its new address, unless that's another of the editions.
fn follow_moves(listed: [Edition], landings: [PageId]) -> List<Edition> {
  pages = Set.of(listed.map(edition => edition.page))
  moved = listed.map(edition => Edition { ..edition, page: landings[edition.page] })
  listed + moved.filter(edition => not pages.has(edition.page))
}

// A page that's missing from its own list is either one more translation, or a copy that carries
// its original's links, as a print view does.
fn may_be_copy(page: Declarations, edition: Edition, original: Declarations) -> Bool {
  page.language == edition.language
    or (page.language == original.language and page.editions == original.editions)
}
