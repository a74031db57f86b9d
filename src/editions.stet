// Finds which of a post's translations a copy is of. Editions for two regions may differ in just a
// few words, and one that joined a copy of the other would be lost to its readers.
import ./content { Content }
import ./declarations { Declarations }
import ./overlaps { Overlaps }
import ./page { PageId }
import ./sameness { claimed_percent }

// Returns the page itself if it has translations. Otherwise, of the pages that do and that it may
// be a copy of, returns the one that it names as canonical, or else those that it's most like.
pub fn nearest(
  id: PageId,
  contents: [Content],
  declared: [Declarations],
  translations: [Set<PageId>],
  overlaps: Overlaps,
) -> List<PageId> {
  if not translations[id].is_empty() { return [id] }

  var closest = List<PageId>(), best = claimed_percent
  for other in overlaps.candidates(id, claimed_percent) {
    if translations[other].is_empty() or declared[id].differs_in_language(declared[other]) {
      continue
    }

    likeness = contents[id].phrases.likeness(contents[other].phrases)
    if likeness >= claimed_percent and declared[id].canonicals.first()?.page == other {
      return [other]
    }

    if likeness > best {
      best = likeness
      closest.clear()
    }

    if likeness == best { closest.push(other) }
  }

  closest
}
