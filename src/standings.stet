// How the rulings on places rank each page.
import ./page { Page, PageId }
import ./places { Place }
import ./rulings { Line, Standing }

// The standing of each place that's ruled.
pub type RuledPlaces { standings: Map<Place, Standing>, max_path_size: Size }

pub fn RuledPlaces.of(lines: [Line]) -> RuledPlaces {
  var standings = Map<Place, Standing>()
  for line in lines {
    if line.ruling is :standing(place, standing) { standings[place] = standing }
  }

  RuledPlaces {
    standings,
    max_path_size: standings.map((place, _) => place.path.size).max() else 0,
  }
}

// Returns those that cover a page, with the longest first.
pub fn RuledPlaces.covering(self, page: Page) -> List<Place> {
  places.covering(page.address, @max_path_size).filter(place => @standings.has(place))
}

// Returns each page's standing.
pub fn find(pages: [Page], lines: [Line]) -> List<Standing> {
  ruled = RuledPlaces.of(lines)
  pages.map(page => {
    longest = ruled.covering(page).first() else return Standing.unruled
    ruled.standings.get(longest) else panic("only ruled places are returned")
  })
}

// Returns the pages of a document that its address may go to by the rulings. They're equally good.
pub fn challengers(
  pages: [Page],
  standings: [Standing],
  chosen: PageId,
  members: [PageId],
) -> List<PageId> {
  claim every id in result {
    members.has(id) and may_gain_address(pages[id]) and Int(standings[id]) < Int(standings[chosen])
  }

  // None is left that's better, and there's one if any beats the chosen page.
  claim every other in members {
    if Int(standings[other]) < Int(standings[chosen]) and may_gain_address(pages[other]) {
      result.size > 0 and every id in result { Int(standings[id]) <= Int(standings[other]) }
    }
  }

  better = members.filter(id => Int(standings[id]) < Int(standings[chosen]) and pages[id].is_post())
  originals = better.filter(id => standings[id] == :original)
  if originals.is_empty() { better } else { originals }
}

pub spec fn may_gain_address(page: Page) -> Bool {
  not page.declared.is_notice and not page.only_lists_post
}
