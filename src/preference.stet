// Which of a document's addresses is the one to show.
import ./address { Address }
import ./page { Page, PageId }

// The first of these on which two pages differ decides between them.
pub table Merit | explanation: Str {
  main_view     | "looks least like a print view, a tag page or a mirror"
  no_query      | "has no query"
  https         | "uses https"
  shortest      | "has the shortest address of the best copies"
  first         | "comes first alphabetically among equally good copies"
}

// Lower is better.
fn Merit.rank(self, pages: [Page], id: PageId) -> Int {
  address = pages[id].address
  match self {
    :main_view => count_signs_of_a_copy(address)
    :no_query => Int(address.text.has('?'))
    :https => Int(not address.text.starts_with("https:"))
    :shortest => address.text.size
    :first => id
  }
}

const signs_of_a_copy: List<Text> = [
  "amp", "cache", "category", "mirror", "print", "printable", "tag", "tags",
]

const not_a_letter = ascii_set_where(c => c is not 'a'..='z')

fn count_signs_of_a_copy(address: Address) -> Int {
  lower = address.text.lower_ascii()
  lower.split_in(not_a_letter).filter(word => signs_of_a_copy.has(word)).size
}

// Each page's rank for each merit.
pub type Preference { ranks: List<List<Int>> }

pub fn Preference.among(pages: [Page]) -> Preference {
  Preference {
    ranks: List.filled_by(pages.size, id => Merit.all.map(merit => merit.rank(pages, id))),
  }
}

pub fn Preference.best_first(self, ids: [PageId]) -> List<PageId> {
  ids.sorted_by(id => @ranks[id][..])
}

pub fn Preference.deciding_merit(self, winner: PageId, loser: PageId) -> Merit {
  Merit.all.first_where(merit => @ranks[winner][Int(merit)] != @ranks[loser][Int(merit)])
    else panic("no two pages have the same id")
}
