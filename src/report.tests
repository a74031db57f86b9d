// Tries the rules in NOTES.md on generated crawls, from the HTML to the report. What's expected
// comes from how each page was made.
import ./samples { alternate, canonical, prose, refresh, saved }

const page_count = 6

type Target = Int where 0 <= it <= page_count  // The last isn't in the crawl.

// `is_bare` says whether a page with this text is a notice, if it redirects.
table Body   | rye_words: Size | oat_words: Size | moving_words: Size | is_bare: Bool {
  rye        | 200             | 0               | 0                  | false
  shorter    | 160             | 0               | 0                  | false
  shortest   | 120             | 0               | 0                  | false
  oat        | 0               | 20              | 0                  | false
  both       | 200             | 20              | 0                  | false
  empty      | 0               | 0               | 0                  | true
  caption    | 0               | 9               | 0                  | true
  remark     | 0               | 10              | 0                  | false
  farewell   | 0               | 0               | 50                 | true
  house_move | 0               | 0               | 51                 | false
}

fn Body.word_count(self) -> Int { @rye_words + @oat_words + @moving_words }

fn Body.words_shared_with(self, other: Body) -> Int {
  min(@rye_words, other.rye_words)
    + min(@oat_words, other.oat_words)
    + min(@moving_words, other.moving_words)
}

fn Body.html(self) -> Text {
  if @moving_words > 0 { return "<p>Moved{prose("box", @moving_words - 1)}" }
  prose("rye", @rye_words) + prose("oat", @oat_words)
}

data Draft { body: Body, canonical: Target?, refresh: Target?, translation: Target? }

fn Draft.html(self) -> Text {
  var html = ""
  if @canonical is some(target) { html.add(canonical("{target}")) }
  if @refresh is some(target) { html.add(refresh("{target}")) }
  html + @body.html()
}

// Each page is listed by its number. It calls its translation by a language that no other page
// does.
fn crawl_of(drafts: [Draft]) -> List<SavedPage> {
  List.filled_by(drafts.size, id => {
    link = drafts[id].translation.map(target => alternate("de-{id}", "{target}")) else ""
    saved("{id}", link + drafts[id].html())
  })
}

// The chosen page comes first.
fn members_of(document: Document) -> List<Int> {
  addresses = [document.address] + document.aliases.map(alias => alias.address)
  addresses.map(address => address.to_int() else panic("only listed addresses are reported"))
}

fn is_notice(drafts: [Draft], id: Int) -> Bool {
  drafts[id].body.is_bare and drafts[id].refresh is some(target) and target != id
}

fn expect_harmless_merge(drafts: [Draft], a: Int, b: Int) {
  expect drafts[a].translation != b
  if is_notice(drafts, a) or is_notice(drafts, b) { return }

  (first, second) = (drafts[a].body, drafts[b].body)
  in_both = first.words_shared_with(second)
  expect in_both > 0 and 10 * in_both >= 7 * first.word_count()
  if first == :both and drafts.any(draft => draft.body == :oat) { expect second == :both }
}

fn expect_no_harm(drafts: [Draft], groups: [List<Int>]) {
  expect groups.flat_map(group => group).sorted() == List.filled_by(page_count, id => id)
  for group in groups {
    for a in group {
      for b in group {
        if a != b { expect_harmless_merge(drafts, a, b) }
      }
    }

    // A notice never stands for a page with text, and joins only the page that it names.
    [chosen, ..] = group else panic("a document has an address")
    if is_notice(drafts, chosen) { expect group.all(id => is_notice(drafts, id)) }
    for alias in group[1..] {
      if is_notice(drafts, alias) { expect group.any(id => id == drafts[alias].refresh) }
    }
  }
}

fn groups_of(pages: [SavedPage]) -> List<List<Int>> {
  samples.documents(pages).map(document => members_of(document))
}

test "whatever pages claim, each is reported once and no merge does harm" (
  drafts: [Draft; page_count],
) {
  expect_no_harm(drafts, groups_of(crawl_of(drafts)))
}

test "a page that redirects to an unrelated one joins it just if it's bare" {
  body = each(Body.all)
  expect samples.results([
    saved("/new", prose("malt")),
    saved("/old", refresh("/new") + body.html()),
  ]) == if body.is_bare { ["/new /old"] } else { ["/new", "/old"] }
}

test "exact copies that claim nothing are always merged" (bodies: [Body; page_count]) {
  drafts = bodies.map(body => Draft { body, canonical: none, refresh: none, translation: none })
  for group in groups_of(crawl_of(drafts)) {
    for id, body in bodies {
      if body.word_count() >= 10 and group.any(member => bodies[member] == body) {
        expect group.has(id)
      }
    }
  }
}
