// Which copies may stand in for a page that asks not to be indexed.
import ./page { Page, PageId }
import ./rulings { Standing }

// Returns the pages of a document that its address may go to for that reason.
pub fn stand_ins(
  pages: [Page],
  standings: [Standing],
  chosen: PageId,
  members: [PageId],
) -> List<PageId> {
  if not pages[chosen].declared.says_noindex { return [] }
  members.filter(id => {
    Int(standings[id]) <= Int(standings[chosen])
      and not pages[id].declared.says_noindex
      and not pages[id].declared.is_notice
      and not pages[id].only_lists_post
  })
}
