// Tries the rules in NOTES.md on generated crawls, from the HTML to the report. What's expected
// comes from how each page was made.
import random
import ./layouts { Layout, Site }
import ./samples { alternate, canonical, prose, refresh, robots, saved }

const page_count = 6

type Target = Int where 0 <= it <= page_count  // The last isn't in the crawl.

// `is_bare` says whether a page with this text is a notice, if it redirects.
table Body   | rye_words: Size | oat_words: Size | moving_words: Size | is_bare: Bool {
  rye        | 200             | 0               | 0                  | false
  shorter    | 160             | 0               | 0                  | false
  shortest   | 120             | 0               | 0                  | false
  oat        | 0               | 20              | 0                  | false
  both       | 200             | 20              | 0                  | false
  empty      | 0               | 0               | 0                  | true
  caption    | 0               | 9               | 0                  | true
  remark     | 0               | 10              | 0                  | false
  farewell   | 0               | 0               | 50                 | true
  house_move | 0               | 0               | 51                 | false
}

fn Body.word_count(self) -> Int { @rye_words + @oat_words + @moving_words }

fn Body.words_shared_with(self, other: Body) -> Int {
  min(@rye_words, other.rye_words)
    + min(@oat_words, other.oat_words)
    + min(@moving_words, other.moving_words)
}

fn Body.html(self) -> Text {
  if @moving_words > 0 { return "<p>Moved{prose("box", @moving_words - 1)}" }
  prose("rye", @rye_words) + prose("oat", @oat_words)
}

table Lang | tag: Str {
  english  | "en"
  american | "en-US"
  british  | "en_gb"
  german   | "de"
}

fn may_be_one_language(a: Lang?, b: Lang?) -> Bool {
  (some(first), some(second)) = (a, b) else return true
  first == second or ([first, second].has(:english) and not [first, second].has(:german))
}

data Draft {
  body: Body,
  canonical: Target? = none,
  refresh: Target? = none,
  translation: Target? = none,
  lang: Lang? = none,
  site: Site = :blog,
  is_print_view: Bool = false,  // It lacks its site's layout.
}

type Themes = [Layout; 2]  // Each site's layout.

fn link_to(drafts: [Draft], id: Int) -> Text {
  "//{(drafts.get(id)?.site else :blog).name}.example/{id}"
}

// A page calls its translation by a language that no other page does.
fn html_of(drafts: [Draft], id: Int, themes: Themes) -> Text {
  draft = drafts[id]
  var head = ""
  if draft.lang is some(lang) { head.add("<html lang={lang.tag}>") }
  if draft.translation is some(target) { head.add(alternate("de-{id}", link_to(drafts, target))) }
  if draft.canonical is some(target) { head.add(canonical(link_to(drafts, target))) }
  if draft.refresh is some(target) { head.add(refresh(link_to(drafts, target))) }
  layout = if draft.is_print_view { Layout.plain } else { themes[Int(draft.site)] }
  head + layout.around(draft.site.name, draft.body.html())
}

// Each page is listed by its number.
fn pages_of(drafts: [Draft], themes: Themes, noindexed: [Int] = []) -> List<SavedPage> {
  List.filled_by(drafts.size, id => {
    var html = html_of(drafts, id, themes)
    if noindexed.has(id) { html.insert(0, robots("noindex")) }
    SavedPage { ..saved(link_to(drafts, id), html), listed_as: "{id}" }
  })
}

fn groups_of(drafts: [Draft], themes: Themes) -> List<List<Int>> {
  pages = pages_of(drafts, themes)
  others = Site.all.flat_map(site => themes[Int(site)].other_pages(site.name, page_count + 1))
  layouts.documents(pages + others).map(document => members_of(document))
}

// The chosen page comes first.
fn members_of(document: Document) -> List<Int> {
  addresses = samples.addresses(document)
  addresses.map(address => address.to_int() else panic("only listed addresses are reported"))
}

fn is_notice(drafts: [Draft], id: Int) -> Bool {
  drafts[id].body.is_bare and drafts[id].refresh is some(target) and target != id
}

fn expect_harmless_merge(drafts: [Draft], a: Int, b: Int) {
  expect drafts[a].translation != b
  if is_notice(drafts, a) or is_notice(drafts, b) { return }

  expect may_be_one_language(drafts[a].lang, drafts[b].lang)
  (first, second) = (drafts[a].body, drafts[b].body)
  in_both = first.words_shared_with(second)
  expect in_both > 0 and 10 * in_both >= 7 * first.word_count()
  if first == :both and drafts.any(draft => draft.body == :oat) { expect second == :both }
}

fn expect_no_harm(drafts: [Draft], groups: [List<Int>]) {
  expect groups.flat_map(group => group).sorted() == List.filled_by(page_count, id => id)
  for group in groups {
    for a in group {
      for b in group {
        if a != b { expect_harmless_merge(drafts, a, b) }
      }
    }

    // A notice never stands for a page with text, and joins only the page that it names.
    [chosen, ..] = group else panic("a document has an address")
    if is_notice(drafts, chosen) { expect group.all(id => is_notice(drafts, id)) }
    for alias in group[1..] {
      if is_notice(drafts, alias) { expect group.any(id => id == drafts[alias].refresh) }
    }
  }
}

test "whatever pages claim, each is reported once and no merge does harm" (
  drafts: [Draft; page_count],
  themes: Themes,
) {
  expect_no_harm(drafts, groups_of(drafts, themes))
}

type Side = original | mirror

// What the rulings say of one page, and of the place at its address.
data Ruled { side: Side?, copy_of: Target?, apart_from: List<Target> where it.size <= 2 }

data Rulings { pages: [Ruled; page_count], sites: [Side?; 2] }

fn Rulings.on_pages(self, drafts: [Draft]) -> List<Text> {
  var lines = List<Text>()
  for id, ruled in @pages {
    if ruled.copy_of is some(target) and target != id {
      lines.push("copy {link_to(drafts, id)} {link_to(drafts, target)}")
    }

    links = @apart_line(id).map(named => link_to(drafts, named))
    if links.size >= 2 { lines.push("apart {links.join(" ")}") }
  }

  lines
}

fn Rulings.apart_line(self, id: Int) -> List<Int> {
  var named = Set.of([id])
  for other in @pages[id].apart_from { named.add(other) }
  named.keys()
}

fn Rulings.on_places(self, drafts: [Draft]) -> List<Text> {
  var lines = Site.all.filter_map(site => "{try @sites[Int(site)]} //{site.name}.example")
  for id, ruled in @pages {
    if ruled.side is some(side) { lines.push("{side} {link_to(drafts, id)}") }
  }

  lines
}

// Higher is better.
fn Rulings.standing(self, drafts: [Draft], id: Int) -> Int {
  side = (@pages[id].side else @sites[Int(drafts[id].site)]) else return 0
  if side == :original { 1 } else { -1 }
}

// Rulings matter most among copies, which few generated pages are, so `are_copies` makes them so.
fn ruled_crawl(drafts: [Draft], are_copies: Bool) -> List<Draft> {
  drafts.map(draft => {
    if not are_copies { return draft }
    Draft {
      ..draft,
      body: if draft.body.is_bare { :empty } else { :rye },
      lang: none,
      translation: none,
    }
  })
}

fn ruled_documents(drafts: [Draft], lines: [Text], noindexed: [Int] = []) -> List<Document> {
  samples.documents(pages_of(drafts, [:by_tags, :by_names], noindexed), lines)
}

test "whatever is ruled, no merge does harm and pages that are ruled apart stay apart" (
  pages: [Draft; page_count],
  are_copies: Bool,
  ruled: Rulings,
) {
  drafts = ruled_crawl(pages, are_copies)
  lines = ruled.on_pages(drafts) + ruled.on_places(drafts)
  groups = ruled_documents(drafts, lines).map(document => members_of(document))
  expect_no_harm(drafts, groups)
  for id in 0..page_count {
    for group in groups {
      expect ruled.apart_line(id).count(named => group.has(named)) <= 1
    }
  }
}

// Has a roundup name each post by the address that `documents` shows for it.
fn with_posts_renamed(reasons: [Reason], drafts: [Draft], documents: [Document]) -> List<Reason> {
  groups = documents.map(document => members_of(document))
  reasons.map(reason => {
    if reason.code != :roundup { return reason }
    (start, some(list)) = reason.message.cut_text(": ") else return reason
    posts =
      list.split_text(", ").map(post => post.to_int() else panic("pages are listed by number"))
    shown = groups.filter(group => posts.any(post => group.has(post))).map(group => group[0])
    in_order = shown.sorted_by(id => link_to(drafts, id)).map(id => "{id}")
    Reason { ..reason, message: "{start}: {in_order.join(", ")}" }
  })
}

test "rulings on places change only the address, and only for a better standing" (
  pages: [Draft; page_count],
  are_copies: Bool,
  ruled: Rulings,
  has_other_rulings: Bool,
) {
  drafts = ruled_crawl(pages, are_copies)
  others = if has_other_rulings { ruled.on_pages(drafts) } else { List<Text>() }
  after = ruled_documents(drafts, others + ruled.on_places(drafts))
  for before in ruled_documents(drafts, others) {
    group = members_of(before)
    document = after.first_where(found => members_of(found).sorted() == group.sorted())
      else panic("the rulings changed which pages are together")
    best = group.filter(id => not is_notice(drafts, id)).map(id => ruled.standing(drafts, id)).max()
    if best is some(standing) and standing > ruled.standing(drafts, group[0]) {
      expect ruled.standing(drafts, members_of(document)[0]) == standing
      expect document.reasons[0].message == "was chosen over {group[0]} by your rulings"
    } else {
      expect document == Document {
        address: before.address,
        reasons: with_posts_renamed(before.reasons, drafts, after),
        aliases: before.aliases.map(alias => Alias {
          ..alias,
          reasons: with_posts_renamed(alias.reasons, drafts, after),
        }),
      }
    }
  }
}

fn reasons_in(document: Document, id: Int) -> List<Reason> {
  document.aliases.first_where(alias => alias.address == "{id}")?.reasons else document.reasons
}

fn document_with(documents: [Document], id: Int) -> Document {
  documents.first_where(found => members_of(found).has(id)) else panic("every page is reported")
}

test "noindex changes only the address, to the best copy that allows indexing" (
  pages: [Draft; page_count],
  are_copies: Bool,
  ruled: Rulings,
  has_page_rulings: Bool,
  says_noindex: [Bool; page_count],
) {
  drafts = ruled_crawl(pages, are_copies)
  noindexed = List.filled_by(page_count, id => id).filter(id => says_noindex[id])
  others = if has_page_rulings { ruled.on_pages(drafts) } else { List<Text>() }
  lines = others + ruled.on_places(drafts)
  after = ruled_documents(drafts, lines, noindexed)
  for before in ruled_documents(drafts, lines) {
    group = members_of(before)
    loser = group[0]
    document = document_with(after, loser)
    expect members_of(document).sorted() == group.sorted()

    copies = group.filter(id => {
      not says_noindex[id]
        and not is_notice(drafts, id)
        and ruled.standing(drafts, id) >= ruled.standing(drafts, loser)
    })

    // Ruling that just those copies are originals shows which of them is usually preferred.
    originals = copies.map(id => "original {link_to(drafts, id)}")
    has_moved = says_noindex[loser] and not copies.is_empty()
    winner = if has_moved {
      members_of(document_with(ruled_documents(drafts, others + originals), loser))[0]
    } else {
      loser
    }

    expect document.address == "{winner}"
    for id in group {
      found = reasons_in(document, id)
      var expected = with_posts_renamed(reasons_in(before, id), drafts, after)
      if has_moved and id == winner {
        message = "was chosen over {loser}, which asks not to be indexed"
        expected[0] = Reason { code: :noindex, message }
      } else if has_moved and id == loser {
        expect found[0].code == :same_text
          and found[0].message.ends_with("% of the text with {winner}")
        expected[0] = found[0]
      } else if id == winner and says_noindex[id] {
        expected.insert(1, Reason { code: :noindex, message: "asks not to be indexed" })
      }

      expect found == expected
    }
  }
}

test "neither the order of the rulings nor repeating them changes the report" (
  pages: [Draft; page_count],
  are_copies: Bool,
  ruled: Rulings,
  seed: u64,
) {
  drafts = ruled_crawl(pages, are_copies)
  lines = ruled.on_pages(drafts) + ruled.on_places(drafts)
  var shuffled = lines + lines, rng = random.new(seed)
  rng.shuffle(edit shuffled)
  report = ruled_documents(drafts, lines)
  expect ruled_documents(drafts, lines.reversed()) == report
  expect ruled_documents(drafts, shuffled) == report
}

test "a page that redirects to an unrelated one joins it just if it's bare" {
  body = each(Body.all)
  expect samples.results([
    saved("/new", prose("malt")),
    saved("/old", refresh("/new") + body.html()),
  ]) == if body.is_bare { ["/new /old"] } else { ["/new", "/old"] }
}

test "exact copies that claim nothing are always merged" (
  pages: [Draft; page_count],
  themes: Themes,
) {
  bodies = pages.map(draft => draft.body)
  drafts = pages.map(draft => {
    Draft { ..draft, canonical: none, refresh: none, translation: none, lang: none }
  })

  for group in groups_of(drafts, themes) {
    for id, body in bodies {
      if body.word_count() >= 10 and group.any(member => bodies[member] == body) {
        expect group.has(id)
      }
    }
  }
}

// Two of a generated crawl's pages seldom differ in just one way.
test "copies are merged unless their languages differ, whatever they claim" {
  first = Draft { body: :rye, lang: each(none, :english, :american, :british, :german) }
  second = Draft {
    body: :rye,
    lang: each(Lang.all),
    canonical: each(none, 0),
    refresh: each(none, 0),
    site: :planet,
  }

  count = groups_of([first, second], [:by_tags, :by_names]).size
  expect count == if may_be_one_language(first.lang, second.lang) { 1 } else { 2 }
}
