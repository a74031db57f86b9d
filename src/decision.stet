// Proposes merges. Pages are placed from the best address to the worst, and each joins a document
// that's already there or starts its own.
import ./grouping { Grouping }
import ./overlaps { Overlaps }
import ./page { Page, PageId }
import ./preference { Preference }
import ./sameness

// How a page came to be in its document.
pub type Placement = alone | copy_of(PageId)

pub type Decision {
  pub readonly grouping: Grouping,
  pub readonly preference: Preference,
  placements: List<Placement?>,
}

pub fn decide(take pages: List<Page>, overlaps: Overlaps) -> Decision {
  claim identical(result.grouping.pages, old pages)

  ids = List.filled_by(pages.size, id => id)
  var decision = Decision {
    preference: Preference.among(pages),
    placements: List.filled(pages.size, none),
    grouping: Grouping(pages),
  }

  order = decision.preference.best_first(ids)
  for id in order { decision.place_by_text(id, overlaps) }
  decision
}

pub fn Decision.placement(self, id: PageId) -> Placement {
  @placements[id] else panic("`decide` places every page")
}

fn Decision.is_placed(self, id: PageId) -> Bool { @placements[id] is not none }

fn Decision.place_by_text(edit self, id: PageId, overlaps: Overlaps) {
  originals = @find_originals(id, overlaps)
  for original in originals {
    if @grouping.join(id, original) {
      @placements[id] = :copy_of(original)
      return
    }
  }

  @placements[id] = :alone
}

// Returns a page from each document so far that this page is a copy of, with the closest first.
fn Decision.find_originals(self, id: PageId, overlaps: Overlaps) -> List<PageId> {
  pages = @grouping.pages
  candidates = overlaps.candidates(id, sameness.copy_percent).filter(other => @is_placed(other))
  documents = Set.of(candidates.map(other => @grouping.chosen[other]))

  var originals = List<PageId>()
  for chosen in @preference.best_first(documents.keys()) {
    original = @grouping.members[chosen].first_where(member => {
      sameness.difference(pages, id, member, is_claimed: false) is none
    })

    originals.push(original else continue)
  }

  originals.sorted_by(original => -pages[id].likeness(pages[original]))
}
