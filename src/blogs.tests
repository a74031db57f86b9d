// Tries the rules about posts and lists on generated blogs, from the HTML to the report. What's
// expected comes from how each page was made.
import ./crawl { SavedPage }
import ./layouts { Layout }
import ./samples { addresses, canonical, prose, saved }

type Topic = rye | oat | malt | corn
type Level = Int where 1 <= it <= 3

const post_words = 200

fn heading(level: Int, text: Str) -> Text { "<h{level}>{text}</h{level}>" }

fn Topic.entry(self, level: Int, word_count: Size) -> Text {
  heading(level, "On {@name}") + prose(@name, word_count)
}

fn Topic.title(self) -> Text { "<title>On {@name} - Crumb</title>" }

fn Topic.link(self) -> Text { "/2024/05/{@name}" }

// Three long teasers leave a print view just over 70% of the text, and three short ones over 80%.
table PrintView | teaser_words: Size {
  missing       | 25
  with_claim    | 25
  without_claim | 12
  with_teasers  | 25
}

data Post { suggested: List<Topic>, print_view: PrintView }

fn Post.pages(self, topic: Topic, level: Level, layout: Layout) -> List<SavedPage> {
  own = topic.title() + topic.entry(level, post_words)
  teasers = Topic.all
    .filter(other => other != topic and @suggested.has(other))
    .map(other => other.entry(level + 1, @print_view.teaser_words))
    .join("")
  post = saved(topic.link(), layout.around("blog", own + teasers))
  print_view = match @print_view {
    :missing => return [post]
    :with_claim => canonical(topic.link()) + own
    :without_claim => own
    :with_teasers => own + teasers
  }

  [post, saved("{topic.link()}/print", print_view)]
}

fn pages_of(posts: [Post; 4], level: Level, layout: Layout) -> List<SavedPage> {
  Topic.all.flat_map(topic => posts[Int(topic)].pages(topic, level, layout))
    + layout.other_pages("blog", 3)
}

test "each post is one result with its print view, whichever posts it suggests" (
  posts: [Post; 4],
  level: Level,
  layout: Layout,
) {
  documents = layouts.documents(pages_of(posts, level, layout))
  expect documents.map(document => addresses(document)).sorted()
    == Topic.all
      .map(topic => posts[Int(topic)].pages(topic, level, layout).map(page => page.listed_as))
      .sorted()
  expect documents.all(document => document.reasons.all(reason => reason.code != :roundup))
}

// A list of several posts, nearly all of whose text is from the first.
data TagPage {
  lead: Topic,
  lead_words: Int where 150 <= it <= post_words,
  others: List<Topic>,
  name_level: Level?,
  lead_level: Level,
  others_level: Level,
  names_lead: Bool,
}

fn TagPage.html(self, layout: Layout) -> Text {
  var head = "<title>Bread - Crumb</title>", html = ""
  if @names_lead { head.add(canonical(@lead.link())) }
  if @name_level is some(level) { html.add(heading(level, "Bread")) }
  html.add(@lead.entry(@lead_level, @lead_words))
  for other in @teased() { html.add(other.entry(@others_level, 12)) }
  head + layout.around("blog", html)
}

fn TagPage.teased(self) -> List<Topic> {
  others = Topic.all.filter(other => other != @lead and @others.has(other))
  if not others.is_empty() { return others }
  if @lead == :rye { [:oat] } else { [:rye] }
}

// With its first post's very headings and 90% of its phrases, it may as well be a print view.
fn TagPage.counts_as(self, post: Post, level: Level) -> Bool {
  teased = Topic.all.filter(other => other != @lead and post.suggested.has(other))
  has_levels = @name_level is none and @lead_level == level and @others_level == level + 1

  // Each entry that's cut short loses the two phrases that run on into the next.
  teaser_words = post.print_view.teaser_words
  cuts = Int(@lead_words < post_words) + Int(teaser_words > 12) * (teased.size - 1)
  in_both = @lead_words + 14 * teased.size - 2 * cuts
  in_post = post_words + (2 + teaser_words) * teased.size
  has_levels and @teased() == teased and 10 * in_both >= 9 * in_post
}

fn expect_apart_unless_copy(tag: TagPage, posts: [Post; 4], level: Level, layout: Layout) {
  pages = pages_of(posts, level, layout) + [saved("/tag", tag.html(layout))]
  lead = posts[Int(tag.lead)]
  var expected = "/tag"
  if tag.counts_as(lead, level) {
    expected = lead.pages(tag.lead, level, layout).map(page => page.listed_as).join(" ") + " /tag"
  }

  expect samples.results(pages).has(expected)
}

test "a list of several posts is in no result with any of them, unless it counts as a copy" (
  posts: [Post; 4],
  level: Level,
  tag: TagPage,
  layout: Layout,
) {
  expect_apart_unless_copy(tag, posts, level, layout)
}

// Generated lists seldom have just their first post's headings.
test "a list with its first post's headings is a copy from 90% of the text" (
  posts: [Post; 4],
  drawn: TagPage,
  layout: Layout,
) {
  others = posts[Int(drawn.lead)].suggested
  tag = TagPage { ..drawn, others, name_level: none, lead_level: 2, others_level: 3 }
  expect_apart_unless_copy(tag, posts, 2, layout)
}

// Generated blogs seldom have one heading on most of their pages, as a site's template is.
test "a list of several posts stays apart, even if every post suggests one of them" {
  posts = [Post { suggested: [:oat], print_view: each(:missing, :with_teasers) }; 4]
  (lead, other) = each((Topic.rye, Topic.oat), (Topic.oat, Topic.rye))
  tag = TagPage {
    lead,
    lead_words: each(150, post_words),
    others: [other],
    name_level: each(none, 1),
    lead_level: each(1, 2, 3),
    others_level: each(1, 2, 3),
    names_lead: true,
  }

  expect_apart_unless_copy(tag, posts, 1, :plain)
}

table Index | link: Str    | title: Str {
  front     | "/"          | "Crumb"
  year      | "/2024/"     | "2024 - Crumb"
  month     | "/2024/05/"  | "May - Crumb"
  tag       | "/tag/bread" | "Bread - Crumb"
}

// How a list shows its one post.
data Listing { has_name: Bool, has_description: Bool, names_itself: Bool }

fn Listing.page(self, index: Index, layout: Layout) -> SavedPage {
  var head = "<title>{index.title}</title>", html = ""
  if @names_itself { head.add(canonical(index.link)) }
  if @has_name { html.add(heading(1, index.title.cut(' ').0)) }
  if @has_description { html.add(prose("about", 30)) }
  saved(index.link, head + layout.around("blog", html + Topic.rye.entry(2, post_words)))
}

// A post, with the copies of it that were crawled.
data Copies {
  has_site_name: Bool,
  listings: [Listing?; 4],
  print_view: PrintView,
  mirror_names: Index?,
  layout: Layout,
}

fn Copies.pages(self) -> List<SavedPage> {
  post = "<title>On rye</title>{Topic.rye.entry(2, post_words)}"
  link = Topic.rye.link()
  var pages =
    Index.all.filter_map(index => @listings[Int(index)].map(shown => shown.page(index, @layout)))
  own = if @has_site_name { heading(1, "Crumb") + post } else { post }
  pages.push(saved(link, @layout.around("blog", own)))
  if @print_view != :missing {
    pages.push(
      saved("{link}/print", if @print_view == :with_claim { canonical(link) + post } else { post })
    )
  }

  if @mirror_names is some(index) {
    pages.push(saved("//mirror.example/rye", canonical("//blog.example{index.link}") + post))
  }

  pages + @layout.other_pages("blog", 3)
}

test "a post is one result with every list that shows just it, and keeps its address" (
  copies: Copies,
) {
  expect layouts.documents(copies.pages()).map(document => document.address) == [Topic.rye.link()]
}

test "no list gains a post's address, whichever of their pages say noindex" (
  copies: Copies,
  says_noindex: [Bool; 7],
) {
  var pages = copies.pages()
  for at, edit page in pages {
    if says_noindex.get(at) == true { page.markup.robots.push("noindex") }
  }

  [document] = layouts.documents(pages) else panic("noindex changed which pages are together")
  expect Index.all.all(index => index.link != document.address)
}

test "each post is one result with its mirror, however much of the site was mirrored" (
  is_mirrored: [Bool; 4],
  has_banner: Bool,
  layout: Layout,
) {
  banner: Text = if has_banner { "<div id=saved>{prose("saved", 12)}</div>" } else { "" }
  var pages = List<SavedPage>(), expected = List<Text>()
  for topic in Topic.all {
    html = topic.title() + layout.around("blog", topic.entry(2, post_words))
    pages.push(saved(topic.link(), html))
    var line = topic.link()
    if is_mirrored[Int(topic)] {
      pages.push(saved("//mirror.example/{topic.name}", banner + html))
      line.add(" //mirror.example/{topic.name}")
    }

    expected.push(line)
  }

  expect samples.results(pages) == expected.sorted()
}

test "whichever elements hold a post and its teasers, it has its print view and no list" {
  (outer, inner) = (each("div", "section", "article"), each("div", "li", "article"))
  level = each(1, 2)
  own = "<{outer}>{Topic.rye.entry(level, post_words)}</{outer}>"
  others = [Topic.oat, :malt]
  teasers = others.map(topic => "<{inner}>{topic.entry(level + 1, 12)}</{inner}>").join("")
  entries = "<{outer}>{Topic.rye.entry(level + 1, post_words)}</{outer}>{teasers}"
  var pages: List<SavedPage> = [
    saved("/rye", Topic.rye.title() + own + teasers),
    saved("/rye/print", Topic.rye.title() + own),
  ]
  are_crawled = each(true, false)
  if are_crawled {
    pages += others.map(topic => saved(topic.link(), topic.entry(level, post_words)))
  }

  // Nothing else shows that it's a list.
  has_list = are_crawled or inner == "article"
  if has_list {
    pages.push(saved("/tag", "<title>Bread</title>{heading(level, "Bread")}{entries}"))
  }

  expect samples.results(pages).has("/rye /rye/print")
}

// What a main element holds, when it isn't the post.
table Filling | html: Str                 | is_empty: Bool {
  nothing     | ""                        | true
  blank       | " <!-- Skip to here --> " | true
  photo       | "<img src=rye.jpg>"       | false
  anchor      | "<a id=top></a>"          | false
  box         | "<div id=root></div>"     | false
  script      | "<script>go()</script>"   | false
  menu        | "<nav>Next</nav>"         | false
  ornament    | "* * *"                   | false
}

// A theme that puts a wordless main element before each post, or after it.
data Stray { filling: Filling, is_role: Bool, is_first: Bool, has_heading: Bool, has_menus: Bool }

fn Stray.around(self, topic: Topic, word_count: Size) -> Text {
  menu = if @has_menus { "<nav><h2>Menu</h2>{prose("menu")}</nav>" } else { "" }
  main = if @is_role {
    "<div role=main>{@filling.html}</div>"
  } else {
    "<main>{@filling.html}</main>"
  }

  post = if @has_heading { topic.entry(2, word_count - 2) } else { prose(topic.name, word_count) }
  menu + if @is_first { main + menu + post } else { post + main + menu }
}

fn Stray.is_skip_target(self) -> Bool { @filling.is_empty and @is_first and @has_heading }

test "a post that redirects joins no other, whatever main element is beside it" (theme: Stray) {
  word_count = each(50, 51, post_words)
  is_notice = word_count == 50 and not theme.is_skip_target()
  expect samples.results([
    saved("/oat", Topic.oat.entry(2, post_words)),
    saved("/rye", samples.refresh("/oat") + theme.around(:rye, word_count)),
  ]) == if is_notice { ["/oat /rye"] } else { ["/oat", "/rye"] }
}

test "a post keeps its print view just if a stray main element is a skip link's target" {
  theme = Stray {
    filling: each(Filling.all),
    is_role: each(false, true),
    is_first: each(false, true),
    has_heading: each(false, true),
    has_menus: each(false, true),
  }

  expect samples.results([
    saved("/rye", theme.around(:rye, post_words)),
    saved("/rye/print", canonical("/rye") + Topic.rye.entry(2, post_words)),
  ]) == if theme.is_skip_target() { ["/rye /rye/print"] } else { ["/rye", "/rye/print"] }
}

type Container = div | section | article

// How a post and its teasers are marked up, on its own page and on its print view.
data Theme {
  level: Int where 2 <= it <= 3,
  has_site_name: Bool,
  post: Container,
  label_level: Level?,
  teaser: Container,
  teaser_count: Int where 1 <= it <= 3,
}

const suggested = [Topic.oat, :malt, :corn]

fn Theme.html(self) -> Text {
  var html: Text = if @has_site_name { heading(1, "Crumb") } else { "" }
  html.add("<{@post.name}>{Topic.rye.entry(@level, post_words)}</{@post.name}>")
  if @label_level is some(level) { html.add(heading(level, "You may also like")) }
  for topic in suggested[..@teaser_count] {
    html.add("<{@teaser.name}>{topic.entry(@level + 1, 12)}</{@teaser.name}>")
  }

  html
}

test "a post and its print view with the same teasers are one result, whatever that's titled" (
  theme: Theme,
  is_crawled: [Bool; 3],
  is_claimed: Bool,
  has_footer: Bool,
) {
  title = each("", "Print view", "Crumb on paper")
  link = if is_claimed { canonical("/rye") } else { "" }
  footer = if has_footer { prose("printed", 20) } else { "" }
  print_view = "{link}<title>{title}</title>{theme.html()}{footer}"
  var pages: List<SavedPage> = [
    saved("/rye", Topic.rye.title() + theme.html()),
    saved("/rye/print", print_view),
  ]
  for at, topic in suggested {
    if is_crawled[at] {
      pages.push(saved(topic.link(), topic.title() + topic.entry(1, post_words)))
    }
  }

  expect samples.results(pages).has("/rye /rye/print")
}

// The pages that show one post.
table Showing | link: Str           | title: Str | is_list: Bool {
  post        | "/2024/05/rye"      | "On rye"   | false
  month       | "/2024/05/"         | "May"      | true
  front       | "/"                 | "Crumb"    | true
  hub         | "//hub.example/rye" | "On rye"   | false
  rival       | "//a.example/rye"   | "On rye"   | false
}

type ClaimKind = link | redirect | ruling

data Claimant { target: Showing?, kind: ClaimKind, is_british: Bool? }

fn Claimant.page(self, showing: Showing) -> SavedPage {
  var head: Text = "<title>{showing.title}</title>"
  if @is_british is some(is_british) {
    head.add("<html lang=en-{if is_british { "GB" } else { "US" }}>")
  }

  if @target is some(target) {
    link = if target.link.starts_with("//") {
      "{target.link}"
    } else {
      "//blog.example{target.link}"
    }

    if @kind == :link { head.add(canonical(link)) }
    if @kind == :redirect { head.add(samples.refresh(link)) }
  }

  saved(showing.link, head + Topic.rye.entry(2, 60))
}

fn leads_to(claimants: [Claimant], start: Showing, end: Showing) -> Bool {
  var at = start
  for _ in Showing.all {
    at = claimants[Int(at)].target else return false
    if at == end { return true }
  }

  false
}

fn expect_no_list_wins_unnamed(claimants: [Claimant]) {
  pages = Showing.all.map(showing => claimants[Int(showing)].page(showing))
  ruled = Showing.all.filter_map(showing => {
    claimant = claimants[Int(showing)]
    target = try claimant.target
    if claimant.kind == :ruling and target != showing {
      "copy {showing.link} {target.link}"
    } else {
      none
    }
  })

  for document in samples.documents(pages, ruled) {
    members = Showing.all.filter(showing => addresses(document).has(showing.link))
    list = members.first_where(showing => showing.is_list and showing.link == document.address)
      else continue
    if members.has(:post) {
      expect members.any(showing => not showing.is_list and leads_to(claimants, showing, list))
    }
  }
}

test "a list has a post's address only if a copy's claims lead there, whatever each page claims" (
  claimants: [Claimant; 5],
) {
  expect_no_list_wins_unnamed(claimants)
}

// Generated claims are seldom turned away for the sake of a third page.
test "a list doesn't gain a post's address when the hub turns a claim away" {
  kind = each(ClaimKind.all)
  targets: [Showing?; 3] = [
    each(:hub, :month, :front),
    each(none, :hub, :front),
    each(none, :hub, :front),
  ]
  expect_no_list_wins_unnamed(
    targets.map(target => Claimant { target, kind, is_british: false }) + [
      Claimant { target: none, kind, is_british: none },
      Claimant { target: :hub, kind, is_british: true },
    ]
  )
}

// How a post that's an article is marked up, apart from where its headline stands.
data Article {
  level: Int where 2 <= it <= 3,
  has_site_name: Bool,
  is_titled: Bool,
  has_byline: Bool,
  subheading_depth: Int where 0 <= it <= 2,  // It has no subheading at 0.
  has_label: Bool,
  card_depth: Int where 0 <= it <= 2,
  card_count: Int where 1 <= it <= 3,
}

fn Article.top(self) -> Text {
  heading(@level, "On rye") + if @has_byline { prose("by", 12) } else { "" }
}

fn Article.body(self) -> Text {
  depth = @subheading_depth
  subheading = if depth > 0 { heading(@level + depth, "Method") } else { "" }
  prose("rye", post_words) + subheading + prose("method")
}

fn Article.pages(self, is_headline_inside: Bool, is_crawled: [Bool]) -> List<SavedPage> {
  title = if @is_titled { Topic.rye.title() } else { "" }
  var html = title + if @has_site_name { heading(1, "Crumb") } else { "" }
  html.add(if is_headline_inside { "<article>{@top()}" } else { "{@top()}<article>" })
  html.add("{@body()}</article>")

  // With no heading at all, the cards would be just like the entries of a list.
  if @has_label or @card_depth == 0 { html.add(heading(@level + 1, "You may also like")) }
  for topic in suggested[..@card_count] {
    card = if @card_depth > 0 {
      topic.entry(@level + @card_depth, 12)
    } else {
      prose(topic.name, 12)
    }

    html.add("<article>{card}</article>")
  }

  var pages: List<SavedPage> = [saved("/rye", html), saved("/rye/print", title + @top() + @body())]
  for at, topic in suggested {
    if is_crawled[at] { pages.push(saved(topic.link(), topic.entry(1, post_words))) }
  }

  pages
}

test "it makes no difference whether a post's headline is inside its article or above it" (
  article: Article,
  is_crawled: [Bool; 3],
) {
  found = samples.results(article.pages(is_headline_inside: false, is_crawled))
  expect found == samples.results(article.pages(is_headline_inside: true, is_crawled))
  if article.is_titled or is_crawled.all(crawled => not crawled) {
    expect found.has("/rye /rye/print")
  }
}

test "a list's name above its first article doesn't make it one post" {
  (rye, oat, malt) = (prose("rye", 400), prose("oat", 12), prose("malt", 12))
  entries: Text = each(
    "<article>{rye}</article><article>{oat}</article>",
    "<article><h2>On rye</h2>{rye}</article><article><h2>On oat</h2>{oat}</article>",
    "<h2>On rye</h2><article>{rye}</article><h2>On oat</h2><article>{oat}</article>",
    "<h2>On rye</h2><article>{rye}</article><article><h2>On oat</h2>{oat}</article>"
      + "<article><h2>On malt</h2>{malt}</article>",
    "<article>{prose("about", 12)}</article><article><h2>On rye</h2>{rye}</article>"
      + "<article><h2>On oat</h2>{oat}</article>",
  )
  description = each("", prose("bread", 12))
  expect samples.results([
    saved("/rye", Topic.rye.title() + Topic.rye.entry(1, 400)),
    saved("/tag", "{canonical("/rye")}<title>Bread</title><h1>Bread</h1>{description}{entries}"),
  ]) == ["/rye", "/tag"]
}
