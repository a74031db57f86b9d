// Which of a document's addresses is the one to show.
import ./address { Address }
import ./chains { End }
import ./claims { Verdict }
import ./page { Page, PageId }
import ./phrases { spelling }

// The first of these on which two pages differ decides between them.
pub table Merit | explanation: Str {
  end_of_claims | "each of its aliases names an address other than its own"
  own_page      | "is the post's own page, and not a list that shows it"
  most_named    | "is named as preferred by the most copies, itself included"
  main_view     | "looks least like a print view, a tag page or a mirror"
  no_query      | "has no query"
  https         | "uses https"
  shortest      | "has the shortest address of the best copies"
  first         | "comes first alphabetically among equally good copies"
}

// What the believed claims say of a page.
data Backing { end: End, votes: Int = 0 }

// Lower is better.
fn Merit.rank(self, id: PageId, page: Page, backing: Backing) -> Int {
  address = page.address
  match self {
    :end_of_claims => backing.end.hops
    :own_page => Int(page.only_lists_post)
    :most_named => -backing.votes
    :main_view => count_signs_of_a_copy(address, page.content.names)
    :no_query => Int(address.text.has('?'))
    :https => Int(not address.text.starts_with("https:"))
    :shortest => address.text.size
    :first => id
  }
}

const signs_of_a_copy: List<Text> = [
  "amp", "cache", "category", "mirror", "print", "printable", "tag", "tags",
]

const not_a_letter = ascii_set_where(c => c is not 'a'..='z')

// The path's last part is no sign if it spells one of the page's `names`, as /lino-print may.
pub fn count_signs_of_a_copy(address: Address, names: [Text]) -> Int {
  count = count_signs(address.text)
  if count == 0 { return 0 }
  excused =
    slugs_of(address).first_where(slug => count_signs(slug) > 0 and spells_one_of(slug, names))
  count - count_signs(excused else "")
}

// Returns true if the path's last part spells the headline, and nothing else is a sign of a copy.
pub fn is_address_for(address: Address, headline: Text) -> Bool {
  slugs_of(address).any(slug => spells_one_of(slug, [headline]))
    and count_signs_of_a_copy(address, [headline]) == 0
}

// Returns the path's last part, with and without an ending such as .html.
fn slugs_of(address: Address) -> [Str; 2] {
  last_part = address.last_part()
  [last_part, last_part.cut_last('.').0]
}

fn count_signs(text: Str) -> Int {
  lower = text.lower_ascii()
  lower.split_in(not_a_letter).filter(word => signs_of_a_copy.has(word)).size
}

// "Ann's" may be spelled ann-s or anns.
fn spells_one_of(slug: Str, names: [Text]) -> Bool {
  spelled = spelling(slug.percent_decode() else return false)
  names.any(name => {
    spelled == spelling(name) or spelled == spelling(name.replace("'", "").replace("’", ""))
  })
}

// `ranks` has each page's rank for each merit.
pub type Preference { backings: List<Backing>, ranks: List<List<Int>> }

pub fn Preference.among(pages: [Page], verdicts: [Verdict]) -> Preference {
  var backings = chains.ends(verdicts.map(verdict => verdict.target())).map(end => Backing { end })
  for id, verdict in verdicts {
    if verdict is :names_itself { backings[id].votes += 1 }
    if verdict is :confirmed(target) { backings[target].votes += 1 }
  }

  ranks = List.filled_by(pages.size, id => {
    Merit.all.map(merit => merit.rank(id, pages[id], backings[id]))
  })

  Preference { backings, ranks }
}

pub fn Preference.is_on_loop(self, id: PageId) -> Bool {
  @backings[id].end.is_loop and @backings[id].end.hops == 0
}

pub fn Preference.best_first(self, ids: [PageId]) -> List<PageId> {
  ids.sorted_by(id => @ranks[id][..])
}

pub fn Preference.deciding_merit(self, winner: PageId, loser: PageId) -> Merit {
  Merit.all.first_where(merit => @ranks[winner][Int(merit)] != @ranks[loser][Int(merit)])
    else panic("no two pages have the same id")
}
