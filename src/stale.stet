// Finds the rulings that no longer fit the crawl.
import ./address { Address }
import ./complaints { Complaint }
import ./page { Page, PageId, ids_by_address }
import ./rulings { Line }
import ./standings { RuledPlaces }

// Returns what's ignored, in the order of the lines.
pub fn find(pages: [Page], lines: [Line]) -> List<Complaint> {
  ruled = RuledPlaces.of(lines)
  in_use = Set.of(pages.flat_map(page => ruled.covering(page)))
  ids = ids_by_address(pages.map(page => page.address))
  lines.flat_map(line => {
    problems: List<Text> = match line.ruling {
      :standing(place, _) => if in_use.has(place) { [] } else { ["{place.text()} covers no page"] }
      :copy_of(page, target) => if ids.get(page) is some(id) and pages[id].declared.is_notice {
        ["{page.text} is a notice, which has no text to compare"]
      } else {
        not_crawled([page, target], ids)
      }
      :apart(addresses) => not_crawled(addresses, ids)
    }

    problems.map(problem => Complaint { line_number: line.number, problem })
  })
}

fn not_crawled(addresses: [Address], ids: Map<Address, PageId>) -> List<Text> {
  addresses
    .filter(address => not ids.has(address))
    .map(address => "{address.text} is not a page in the crawl")
}
