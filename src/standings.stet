// How the rulings on places rank each page.
import ./page { Page, PageId }
import ./places { Place }
import ./rulings { Line, Standing }

// Returns each page's standing, which is that of the longest ruled place that covers it.
pub fn find(pages: [Page], lines: [Line]) -> List<Standing> {
  var ruled = Map<Place, Standing>()
  for line in lines {
    match line.ruling {
      :standing(place, standing) => ruled[place] = standing
    }
  }

  max_path_size = ruled.map((place, _) => place.path.size).max() else 0
  pages.map(page => {
    found = places.covering(page.address, max_path_size).filter_map(place => ruled.get(place))
    found.first() else :unruled
  })
}

// Returns the pages of a document that its address may go to by the rulings. They're equally good.
pub fn challengers(
  pages: [Page],
  standings: [Standing],
  chosen: PageId,
  members: [PageId],
) -> List<PageId> {
  better = members.filter(id => {
    Int(standings[id]) < Int(standings[chosen])
      and not pages[id].declared.is_notice
      and not pages[id].only_lists_post
  })

  originals = better.filter(id => standings[id] == :original)
  if originals.is_empty() { better } else { originals }
}
