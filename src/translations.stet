// Which pages are declared to be translations of each other.
import ./declarations { Declarations }
import ./page { PageId }

// In "pt-BR", "pt" is the primary language and "br" is the variant.
pub data Language { primary: Text, variant: Text? }

// Returns none for a tag that names no language.
pub fn Language.parse(tag: Str) -> Language? {
  spelling = tag.trim().lower_ascii().replace("_", "-")
  if spelling is "" | "und" | "x-default" { return none }
  (primary, variant) = spelling.cut('-')
  Language { primary, variant }
}

// "en" may be "en-GB", but "en-US" isn't.
pub fn Language.differs_from(self, other: Language) -> Bool {
  @primary != other.primary
    or (@variant is not none and other.variant is not none and @variant != other.variant)
}

// One hreflang link to a page in the crawl.
pub data Edition { language: Language, page: PageId }

pub spec fn overlooks_none(found: [Set<PageId>], declared: [Declarations]) -> Bool {
  opaque

  every id, page in declared {
    follows_list(found, page.editions) and follows_page(found, declared, id)
  }
}

// Two pages that one list of hreflang links gives different languages are translations.
spec fn follows_list(found: [Set<PageId>], editions: [Edition]) -> Bool {
  every a in editions {
    every b in editions { follows_pair(found, a, b) }
  }
}

spec fn follows_pair(found: [Set<PageId>], a: Edition, b: Edition) -> Bool {
  a.page == b.page or a.language == b.language or is_found(found, a.page, b.page)
}

// So are a page that isn't on its own list and each page that is, unless it may be that one's copy.
spec fn follows_page(found: [Set<PageId>], declared: [Declarations], id: Int) -> Bool {
  page = declared.get(id) else return true
  page.editions.any(edition => edition.page == id)
    or every edition in page.editions { follows_link(found, declared, id, edition) }
}

spec fn follows_link(
  found: [Set<PageId>],
  declared: [Declarations],
  id: Int,
  edition: Edition,
) -> Bool {
  (some(page), some(other)) = (declared.get(id), declared.get(edition.page)) else return true
  is_found(found, id, edition.page)
    or page.language == edition.language
    or (page.language == other.language and page.editions == other.editions)
    or (page.language is none
      and page.hreflang_links == other.hreflang_links
      and page.canonicals.size > 0
      and every link in page.canonicals { link.page == edition.page })
}

spec fn is_found(found: [Set<PageId>], a: Int, b: PageId) -> Bool {
  0 <= a < found.size and found[a].has(b)
}

// Returns each page's translations. One page's word is enough, even if it's neither of the two,
// since a translation that's wrongly merged is lost to its readers.
pub fn find(declared: [Declarations], landings: [PageId]) -> List<Set<PageId>> {
  claim result.size == declared.size and overlooks_none(result, declared)

  var found = List.filled(declared.size, Set<PageId>()), lists = Set<List<Edition>>()
  for id, page in declared {
    invariant every listed in lists { follows_list(found, listed) }

    editions = follow_moves(page.editions, landings)
    if not lists.has(page.editions) {
      add_each_pair(edit found, editions)
      lists.add(page.editions)
    }

    prove follows_list(found, page.editions)
    if not page.editions.any(edition => edition.page == id) {
      add_unlisted_page(edit found, id, editions, declared)
    }
  }

  found
}

spec fn only_grew(before: [Set<PageId>], after: [Set<PageId>]) -> Bool {
  every a: Int {
    every b: Int {
      if is_found(before, a, b) { is_found(after, a, b) }
    }
  }
}

fn add_each_pair(edit found: [Set<PageId>], editions: [Edition]) {
  claim only_grew(old found, found) and follows_list(found, editions)

  for a in editions {
    spec before = found
    for j, b in editions {
      invariant only_grew(before, found) and every y in editions[..j] { follows_pair(found, a, y) }

      if a.page != b.page and a.language != b.language { found[a.page].add(b.page) }
    }
  }
}

fn add_unlisted_page(
  edit found: [Set<PageId>],
  id: PageId,
  editions: [Edition],
  declared: [Declarations],
) {
  claim only_grew(old found, found)
  claim every edition in editions { follows_link(found, declared, id, edition) }

  for edition in editions {
    if not may_be_copy(declared[id], edition, declared[edition.page]) {
      found[id].add(edition.page)
      found[edition.page].add(id)
    }
  }
}

// An edition that has moved is also at its new address, unless that's another of the editions.
fn follow_moves(listed: [Edition], landings: [PageId]) -> List<Edition> {
  claim every edition in listed { result.has(edition) }

  pages = Set.of(listed.map(edition => edition.page))
  moved = listed.map(edition => Edition { ..edition, page: landings[edition.page] })
  listed + moved.filter(edition => not pages.has(edition.page))
}

// A page that's missing from its own list is either one more translation, or a copy that carries
// its original's links, as a print view does.
fn may_be_copy(page: Declarations, edition: Edition, original: Declarations) -> Bool {
  page.language == edition.language
    or (page.language == original.language and page.editions == original.editions)
    or (page.language is none
      and names_as_canonical(page, edition.page)
      and page.hreflang_links == original.hreflang_links)
}

fn names_as_canonical(page: Declarations, target: PageId) -> Bool {
  not page.canonicals.is_empty() and page.canonicals.all(link => link.page == target)
}
