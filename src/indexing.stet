// Which copies may stand in for a page that asks not to be indexed.
import ./claims { Verdict }
import ./page { Page, PageId }
import ./rulings { Standing }

// Returns the pages of a document that its address may go to for that reason.
pub fn stand_ins(
  pages: [Page],
  verdicts: [Verdict],
  standings: [Standing],
  chosen: PageId,
  members: [PageId],
) -> List<PageId> {
  if not pages[chosen].declared.says_noindex { return [] }
  var found = members.filter(id => {
    Int(standings[id]) <= Int(standings[chosen])
      and not pages[id].declared.says_noindex
      and not pages[id].declared.is_notice
  })

  // A list never takes a post's address, unless the post's claims lead there.
  document = Set.of(members)
  for post in members {
    if pages[post].declared.is_notice or pages[post].only_lists_post { continue }
    named = follow_claims(verdicts, document, post)
    found.retain(id => not pages[id].only_lists_post or named.has(id))
  }

  found
}

// Returns the pages that a page's believed claims lead to, as far as they stay in its document.
fn follow_claims(verdicts: [Verdict], document: Set<PageId>, start: PageId) -> Set<PageId> {
  var reached = Set<PageId>(), at = start
  while verdicts[at].target() is some(next) and document.has(next) and not reached.has(next) {
    reached.add(next)
    at = next
  }

  reached
}
