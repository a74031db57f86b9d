// Which copies may stand in for a page that asks not to be indexed.
import ./claims { Verdict }
import ./page { Page, PageId }
import ./rulings { Standing }
import ./standings { may_gain_address }

pub spec fn may_stand_in(pages: [Page], standings: [Standing], id: PageId, chosen: PageId) -> Bool {
  (some(page), some(shown)) = (pages.get(id), pages.get(chosen)) else return false
  (some(ours), some(theirs)) = (standings.get(id), standings.get(chosen)) else return false
  shown.declared.says_noindex
    and not page.declared.says_noindex
    and not page.declared.is_notice
    and (ours == theirs or ours == :original or theirs == :mirror)
}

pub spec fn is_post_without_claim(pages: [Page], verdicts: [Verdict], id: PageId) -> Bool {
  (some(page), some(verdict)) = (pages.get(id), verdicts.get(id)) else return false
  may_gain_address(page) and verdict.target() is none
}

// Returns the pages of a document that its address may go to for that reason.
pub fn stand_ins(
  pages: [Page],
  verdicts: [Verdict],
  standings: [Standing],
  chosen: PageId,
  members: [PageId],
) -> List<PageId> {
  claim every id in result {
    members.has(id) and may_stand_in(pages, standings, id, chosen)
  }

  claim every id in members {
    if may_stand_in(pages, standings, id, chosen) and not pages[id].only_lists_post {
      result.has(id)
    }
  }

  claim every post in members {
    if is_post_without_claim(pages, verdicts, post) {
      every id in result { not pages[id].only_lists_post }
    }
  }

  if not pages[chosen].declared.says_noindex { return [] }
  var found = members.filter(id => {
    Int(standings[id]) <= Int(standings[chosen])
      and not pages[id].declared.says_noindex
      and not pages[id].declared.is_notice
  })

  // A list never takes a post's address, unless the post's claims lead there.
  document = Set.of(members)
  for post in members {
    if not pages[post].is_post() { continue }
    named = claims.follow(verdicts, document, post)
    found.retain(id => not pages[id].only_lists_post or named.has(id))
  }

  found
}
