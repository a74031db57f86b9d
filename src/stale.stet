// Finds the rulings that no longer fit the crawl.
import ./page { Page }
import ./rulings { Complaint, Line }
import ./standings { RuledPlaces }

// Returns what's ignored, in the order of the lines.
pub fn find(pages: [Page], lines: [Line]) -> List<Complaint> {
  ruled = RuledPlaces.of(lines)
  in_use = Set.of(pages.flat_map(page => ruled.covering(page)))
  lines.flat_map(line => {
    problems: List<Text> = match line.ruling {
      :standing(place, _) => if in_use.has(place) { [] } else { ["{place.text()} covers no page"] }
    }

    problems.map(problem => Complaint { line_number: line.number, problem })
  })
}
