// Tries the rules in NOTES.md on generated crawls, from the HTML to the report. What's expected
// comes from how each page was made.
import ./samples { alternate, canonical, prose, refresh, saved }

const page_count = 6

type Target = Int where 0 <= it <= page_count  // The last isn't in the crawl.

table Body | rye_words: Size | oat_words: Size {
  rye      | 200             | 0
  shorter  | 160             | 0
  shortest | 120             | 0
  oat      | 0               | 20
  both     | 200             | 20
  empty    | 0               | 0
}

data Draft { body: Body, canonical: Target?, refresh: Target?, translation: Target? }

fn Draft.html(self) -> Text {
  var html = ""
  if @canonical is some(target) { html.add(canonical("{target}")) }
  if @refresh is some(target) { html.add(refresh("{target}")) }
  html + prose("rye", @body.rye_words) + prose("oat", @body.oat_words)
}

// Each page is listed by its number. It calls its translation by a language that no other page
// does.
fn crawl_of(drafts: [Draft]) -> List<SavedPage> {
  List.filled_by(drafts.size, id => {
    link = drafts[id].translation.map(target => alternate("de-{id}", "{target}")) else ""
    saved("{id}", link + drafts[id].html())
  })
}

fn members_of(document: Document) -> List<Int> {
  addresses = document.aliases.map(alias => alias.address) + [document.address]
  addresses.map(address => address.to_int() else panic("only listed addresses are reported"))
}

fn is_notice(drafts: [Draft], id: Int) -> Bool {
  drafts[id].body == :empty and drafts[id].refresh is some(target) and target != id
}

fn expect_harmless_merge(drafts: [Draft], a: Int, b: Int) {
  expect drafts[a].translation != b
  if is_notice(drafts, a) or is_notice(drafts, b) { return }

  (first, second) = (drafts[a].body, drafts[b].body)
  in_both = min(first.rye_words, second.rye_words) + min(first.oat_words, second.oat_words)
  expect in_both > 0 and 10 * in_both >= 7 * (first.rye_words + first.oat_words)
  if first == :both and drafts.any(draft => draft.body == :oat) { expect second == :both }
}

test "whatever pages claim, each is reported once and no merge does harm" (
  drafts: [Draft; page_count],
) {
  groups = samples.documents(crawl_of(drafts)).map(document => members_of(document))
  expect groups.flat_map(group => group).sorted() == List.filled_by(page_count, id => id)
  for group in groups {
    for a in group {
      for b in group {
        if a != b { expect_harmless_merge(drafts, a, b) }
      }
    }
  }
}

test "exact copies that claim nothing are always merged" (bodies: [Body; page_count]) {
  drafts = bodies.map(body => Draft { body, canonical: none, refresh: none, translation: none })
  for document in samples.documents(crawl_of(drafts)) {
    group = members_of(document)
    for id, body in bodies {
      if body != :empty and group.any(member => bodies[member] == body) { expect group.has(id) }
    }
  }
}
