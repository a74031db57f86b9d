// Which pages are one document. Other code proposes merges, and only `join` can make one, so the
// claims here hold whatever is proposed.
import ./content { Content }
import ./page { Page, PageId }
import ./phrases { Phrases, in_common }
import ./sameness { Difference }

pub type Grouping {
  pub readonly pages: List<Page>,
  pub readonly chosen: List<PageId>,         // For each page, the one whose address stands for it.
  pub readonly members: List<List<PageId>>,  // For each chosen page, itself and its aliases.
}
  claim @chosen.size == @pages.size and @members.size == @pages.size

  // Every page has one chosen address, which is a page in the crawl and isn't itself an alias.
  claim every id in @chosen { 0 <= id < @pages.size and @chosen[id] == id }

  // A page is listed once under its chosen address, and under no other.
  claim every id in 0..@pages.size { @members[@chosen[id]].has(id) }
  claim every id in 0..@pages.size {
    every member in @members[id] { 0 <= member < @pages.size and @chosen[member] == id }
  }
  claim every listed in @members {
    every j in 0..listed.size {
      every i in 0..j { listed[i] != listed[j] }
    }
  }

  // This is about every two pages of a document, so small differences can't add up along a chain.
  claim every a in 0..@pages.size {
    every b in 0..@pages.size {
      if a != b and @chosen[a] == @chosen[b] { is_harmless(@pages, a, b) }
    }
  }

  // Pages that are ruled apart are never together, notices included.
  claim every a in 0..@pages.size {
    every b in 0..@pages.size {
      if a != b and @chosen[a] == @chosen[b] { not @pages[a].ruled_apart.has(b) }
    }
  }

pub spec fn is_harmless(pages: [Page], a: PageId, b: PageId) -> Bool {
  (some(first), some(second)) = (pages.get(a), pages.get(b)) else return false
  if first.translations.has(b) or second.translations.has(a) { return false }
  if first.declared.is_notice or second.declared.is_notice { return true }
  are_alike(first.content.phrases, second.content.phrases)
    and agree_on_language(first, second)
    and agree_on_edition(first, second)
    and first.roundup == second.roundup
    and (first.address.host != second.address.host or agree_on_title(first.content, second.content))
}

// Two short pages have the same title, unless one has none, or repeats a heading that both show.
spec fn agree_on_title(a: Content, b: Content) -> Bool {
  if a.word_count > 50 or b.word_count > 50 { return true }
  a.title == b.title or title_allows(a, b) or title_allows(b, a)
}

spec fn title_allows(page: Content, other: Content) -> Bool {
  page.title.is_empty() or any heading in page.headings {
    not heading.spelling.is_empty()
      and page.title_repeats(heading.spelling)
      and any shown in other.headings { shown.spelling == heading.spelling }
  }
}

spec fn agree_on_language(a: Page, b: Page) -> Bool {
  (some(first), some(second)) = (a.declared.language, b.declared.language) else return true
  first.primary == second.primary
    and (first.variant is none or second.variant is none or first.variant == second.variant)
}

spec fn agree_on_edition(a: Page, b: Page) -> Bool {
  a.declared.own_editions.is_empty()
    or b.declared.own_editions.is_empty()
    or any language in b.declared.own_editions { a.declared.own_editions.has(language) }
}

// The phrases that they share are at least 70% of each. The two counts are equal, and naming both
// shows the prover that the pages' order doesn't matter.
spec fn are_alike(a: Phrases, b: Phrases) -> Bool {
  10 * max(in_common(a, b), in_common(b, a)) >= 7 * max(a.hashes.size, b.hashes.size)
}

// Notices aside, no page is in a document with one of the several posts that it was found to quote.
pub spec fn Grouping.keeps_quoted_posts_apart(self) -> Bool {
  every a, list in @pages {
    every b, post in @pages {
      if list.quotes(b) and not list.declared.is_notice and not post.declared.is_notice {
        @chosen.get(a) != @chosen.get(b)
      }
    }
  }
}

// A document's pages quote the same posts, so that post would have to quote itself.
pub proof fn quoted_posts_stay_apart(grouping: Grouping) {
  require every id, page in grouping.pages { not page.quotes(id) }
  claim grouping.keeps_quoted_posts_apart()
}

// The page that stands in the way of a merge, and how it differs.
pub data Objection { other: PageId, difference: Difference }

// At first, each page is its own document.
pub fn Grouping.new(take pages: List<Page>) -> Grouping {
  claim identical(result.pages, old pages)

  chosen = List.filled_by(pages.size, id => id)
  members = List.filled_by(pages.size, id => List.filled(1, id))
  Grouping { pages, chosen, members }
}

pub fn Grouping.is_chosen(self, id: PageId) -> Bool { @chosen[id] == id }

// The other pages that this one stands for, in order.
pub spec fn aliases_in(chosen: [PageId], leader: Int) -> [Int] {
  claim every id in 0..chosen.size { result.has(id) == (chosen[id] == leader and id != leader) }

  prove every id in 0..chosen.size { range_list(0, chosen.size)[id] == id }

  range_list(0, chosen.size).filter(id => chosen.get(id) == leader and id != leader)
}

pub fn Grouping.aliases(self, chosen: PageId) -> List<PageId> {
  claim result == aliases_in(@chosen, chosen)

  found = @members[chosen].filter(id => id != chosen).sorted()
  prove found.strictly_sorted((a, b) => a < b)
  prove every id in found { aliases_in(@chosen, chosen).has(id) }
  prove every id in aliases_in(@chosen, chosen) { found.has(id) }
  proof same_members_sorted(found, aliases_in(@chosen, chosen), (a, b) => a < b)
  found
}

// Returns why a page can't be in the document that `other` is in, or none if it can.
pub fn Grouping.objection(self, id: PageId, other: PageId) -> Objection? {
  claim if result is none {
    every member in @members[@chosen[other]] {
      is_harmless(@pages, id, member) and not @are_ruled_apart(id, member)
    }
  }

  for member in @members[@chosen[other]] {
    if sameness.difference(@pages, id, member, is_claimed: true) is some(difference) {
      return Objection { other: member, difference }
    }
  }

  rival = try @members[@chosen[other]].first_where(member => @are_ruled_apart(id, member))
  Objection { other: rival, difference: :ruled_apart }
}

fn Grouping.are_ruled_apart(self, a: PageId, b: PageId) -> Bool {
  @pages[a].ruled_apart.has(b) or @pages[b].ruled_apart.has(a)
}

// Makes a page that's on its own an alias in the document that `other` is in. Returns false, and
// changes nothing, if there's an objection.
pub fn Grouping.join(edit self, id: PageId, other: PageId) -> Bool {
  require 0 <= id < @pages.size and @members[id] == [id] and other != id
  claim identical(@pages, old @pages)
  claim result == ((old self).objection(id, other) is none)
  claim if result { @chosen[id] == old @chosen[other] } else { @chosen == old @chosen }

  if @objection(id, other) is not none { return false }
  leader = @chosen[other]
  @chosen[id] = leader
  @members[id].clear()
  @members[leader].push(id)
  true
}

// The same pages are together in both.
pub spec fn groups_alike(a: [PageId], b: [PageId]) -> Bool {
  a.size == b.size and every i in 0..a.size {
    every j in 0..a.size { (a[i] == a[j]) == (b[i] == b[j]) }
  }
}

// Gives a document's address to one of its aliases.
pub fn Grouping.promote(edit self, id: PageId) {
  require 0 <= id < @pages.size and @chosen[id] != id
  claim identical(@pages, old @pages)
  claim groups_alike(@chosen, old @chosen)
  claim every other, leader in old @chosen {
    @chosen[other] == if leader == (old @chosen)[id] { id } else { leader }
  }

  leader = @chosen[id]
  members = replace(edit @members[leader], [])
  for member in members { @chosen[member] = id }
  @members[id] = members
}
