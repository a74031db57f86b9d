// Finds the pages that may hold most of a page's text, without comparing every two pages.
import ./content { Content }

// Phrases that are on exactly the same pages, as those of a shared paragraph are.
data Overlap { holders: List<Int>, phrase_count: Int }

// `overlaps` has the positions of those that the page holds.
data Holder { phrase_count: Int, overlaps: List<Int> = [] }

// The overlaps with the fewest holders come first, here and for each page.
pub type Overlaps { overlaps: List<Overlap>, pages: List<Holder> }

pub fn Overlaps.of(contents: [Content]) -> Overlaps {
  var overlaps = find_overlaps(contents)
  overlaps.sort_by_int(overlap => overlap.holders.size)

  var pages = contents.map(content => Holder { phrase_count: content.phrases.count() })
  for at, overlap in overlaps {
    for holder in overlap.holders { pages[holder].overlaps.push(at) }
  }

  Overlaps { overlaps, pages }
}

// Phrases are sorted a batch at a time, since all at once they'd take most of the program's memory.
const batch_count: u64 = 16

fn find_overlaps(contents: [Content]) -> List<Overlap> {
  var phrase_counts = Map<List<Int>, Int>()
  for batch in 0..batch_count {
    var sightings = List<(u64, Int)>()
    for id, content in contents {
      for hash in content.phrases.hashes {
        if hash % batch_count == batch { sightings.push((hash, id)) }
      }
    }

    sightings.sort_by_int(((hash, _)) => Int(hash / batch_count))
    for same in sightings.chunks_by(((hash, _)) => hash) {
      if same.size > 1 { phrase_counts.increment(same.map(((_, id)) => id)) }
    }
  }

  phrase_counts.map((holders, phrase_count) => Overlap { holders, phrase_count })
}

// Returns every other page that has at least `percent` of this one's phrases, in order, along with
// some that don't. It searches from the rarest phrase, until a page that hasn't turned up yet would
// lack too many.
pub fn Overlaps.candidates(self, id: Int, percent: Int) -> List<Int> {
  page = @pages[id]
  var unsearched = page.overlaps.sum(at => @overlaps[at].phrase_count), found = Set<Int>()
  for at in page.overlaps {
    if unsearched * 100 < page.phrase_count * percent { break }
    found.extend(@overlaps[at].holders)
    unsearched -= @overlaps[at].phrase_count
  }

  found.keys().filter(other => other != id).sorted()
}
