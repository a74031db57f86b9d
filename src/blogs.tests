// Tries the rules about posts and lists on generated blogs, from the HTML to the report. What's
// expected comes from how each page was made.
import ./crawl { SavedPage }
import ./layouts { Layout }
import ./samples { addresses, canonical, prose, saved }

pub type Topic = rye | oat | malt | corn
pub type Level = Int where 1 <= it <= 3

pub const post_words = 200

pub const suggested = [Topic.oat, :malt, :corn]

pub fn heading(level: Int, text: Str) -> Text { "<h{level}>{text}</h{level}>" }

pub fn Topic.entry(self, level: Int, word_count: Size) -> Text {
  heading(level, "On {@name}") + prose(@name, word_count)
}

pub fn Topic.title(self) -> Text { "<title>On {@name} - Crumb</title>" }

pub fn Topic.link(self) -> Text { "/2024/05/{@name}" }

// Three long teasers leave a print view just over 70% of the text, and three short ones over 80%.
table PrintView | teaser_words: Size {
  missing       | 25
  with_claim    | 25
  without_claim | 12
  with_teasers  | 25
}

data Post { suggested: List<Topic>, print_view: PrintView }

fn Post.pages(self, topic: Topic, level: Level, layout: Layout) -> List<SavedPage> {
  own = topic.title() + topic.entry(level, post_words)
  teasers = Topic.all
    .filter(other => other != topic and @suggested.has(other))
    .map(other => other.entry(level + 1, @print_view.teaser_words))
    .join("")
  post = saved(topic.link(), layout.around("blog", own + teasers))
  print_view = match @print_view {
    :missing => return [post]
    :with_claim => canonical(topic.link()) + own
    :without_claim => own
    :with_teasers => own + teasers
  }

  [post, saved("{topic.link()}/print", print_view)]
}

fn pages_of(posts: [Post; 4], level: Level, layout: Layout) -> List<SavedPage> {
  Topic.all.flat_map(topic => posts[Int(topic)].pages(topic, level, layout))
    + layout.other_pages("blog", 3)
}

test "each post is one result with its print view, whichever posts it suggests" (
  posts: [Post; 4],
  level: Level,
  layout: Layout,
) {
  documents = layouts.documents(pages_of(posts, level, layout))
  expect documents.map(document => addresses(document)).sorted()
    == Topic.all
      .map(topic => posts[Int(topic)].pages(topic, level, layout).map(page => page.listed_as))
      .sorted()
  expect documents.all(document => document.reasons.all(reason => reason.code != :roundup))
}

// A list of several posts, nearly all of whose text is from the first.
data TagPage {
  lead: Topic,
  lead_words: Int where 150 <= it <= post_words,
  others: List<Topic>,
  name_level: Level?,
  lead_level: Level,
  others_level: Level,
  names_lead: Bool,
}

fn TagPage.html(self, layout: Layout) -> Text {
  var head = "<title>Bread - Crumb</title>", html = ""
  if @names_lead { head.add(canonical(@lead.link())) }
  if @name_level is some(level) { html.add(heading(level, "Bread")) }
  html.add(@lead.entry(@lead_level, @lead_words))
  for other in @teased() { html.add(other.entry(@others_level, 12)) }
  head + layout.around("blog", html)
}

fn TagPage.teased(self) -> List<Topic> {
  others = Topic.all.filter(other => other != @lead and @others.has(other))
  if not others.is_empty() { return others }
  if @lead == :rye { [:oat] } else { [:rye] }
}

// With its first post's very headings and 90% of its phrases, it may as well be a print view.
fn TagPage.counts_as(self, post: Post, level: Level) -> Bool {
  teased = Topic.all.filter(other => other != @lead and post.suggested.has(other))
  has_levels = @name_level is none and @lead_level == level and @others_level == level + 1

  // Each entry that's cut short loses the two phrases that run on into the next.
  teaser_words = post.print_view.teaser_words
  cuts = Int(@lead_words < post_words) + Int(teaser_words > 12) * (teased.size - 1)
  in_both = @lead_words + 14 * teased.size - 2 * cuts
  in_post = post_words + (2 + teaser_words) * teased.size
  has_levels and @teased() == teased and 10 * in_both >= 9 * in_post
}

fn expect_apart_unless_copy(tag: TagPage, posts: [Post; 4], level: Level, layout: Layout) {
  pages = pages_of(posts, level, layout) + [saved("/tag", tag.html(layout))]
  lead = posts[Int(tag.lead)]
  var expected = "/tag"
  if tag.counts_as(lead, level) {
    expected = lead.pages(tag.lead, level, layout).map(page => page.listed_as).join(" ") + " /tag"
  }

  expect samples.results(pages).has(expected)
}

test "a list of several posts is in no result with any of them, unless it counts as a copy" (
  posts: [Post; 4],
  level: Level,
  tag: TagPage,
  layout: Layout,
) {
  expect_apart_unless_copy(tag, posts, level, layout)
}

// Generated lists seldom have just their first post's headings.
test "a list with its first post's headings is a copy from 90% of the text" (
  posts: [Post; 4],
  drawn: TagPage,
  layout: Layout,
) {
  others = posts[Int(drawn.lead)].suggested
  tag = TagPage { ..drawn, others, name_level: none, lead_level: 2, others_level: 3 }
  expect_apart_unless_copy(tag, posts, 2, layout)
}

// Generated blogs seldom have one heading on most of their pages, as a site's template is.
test "a list of several posts stays apart, even if every post suggests one of them" {
  posts = [Post { suggested: [:oat], print_view: each(:missing, :with_teasers) }; 4]
  (lead, other) = each((Topic.rye, Topic.oat), (Topic.oat, Topic.rye))
  tag = TagPage {
    lead,
    lead_words: each(150, post_words),
    others: [other],
    name_level: each(none, 1),
    lead_level: each(1, 2, 3),
    others_level: each(1, 2, 3),
    names_lead: true,
  }

  expect_apart_unless_copy(tag, posts, 1, :plain)
}

table Index | link: Str    | title: Str {
  front     | "/"          | "Crumb"
  year      | "/2024/"     | "2024 - Crumb"
  month     | "/2024/05/"  | "May - Crumb"
  tag       | "/tag/bread" | "Bread - Crumb"
}

// How a list shows its one post.
data Listing { has_name: Bool, has_description: Bool, names_itself: Bool }

fn Listing.page(self, index: Index, layout: Layout) -> SavedPage {
  var head = "<title>{index.title}</title>", html = ""
  if @names_itself { head.add(canonical(index.link)) }
  if @has_name { html.add(heading(1, index.title.cut(' ').0)) }
  if @has_description { html.add(prose("about", 30)) }
  saved(index.link, head + layout.around("blog", html + Topic.rye.entry(2, post_words)))
}

// A post, with the copies of it that were crawled.
data Copies {
  has_site_name: Bool,
  listings: [Listing?; 4],
  print_view: PrintView,
  mirror_names: Index?,
  layout: Layout,
}

fn Copies.pages(self) -> List<SavedPage> {
  post = "<title>On rye</title>{Topic.rye.entry(2, post_words)}"
  link = Topic.rye.link()
  var pages =
    Index.all.filter_map(index => @listings[Int(index)].map(shown => shown.page(index, @layout)))
  own = if @has_site_name { heading(1, "Crumb") + post } else { post }
  pages.push(saved(link, @layout.around("blog", own)))
  if @print_view != :missing {
    pages.push(
      saved("{link}/print", if @print_view == :with_claim { canonical(link) + post } else { post })
    )
  }

  if @mirror_names is some(index) {
    pages.push(saved("//mirror.example/rye", canonical("//blog.example{index.link}") + post))
  }

  pages + @layout.other_pages("blog", 3)
}

test "a post is one result with every list that shows just it, and keeps its address" (
  copies: Copies,
) {
  expect layouts.documents(copies.pages()).map(document => document.address) == [Topic.rye.link()]
}

test "no list gains a post's address, whichever of their pages say noindex" (
  copies: Copies,
  says_noindex: [Bool; 7],
) {
  var pages = copies.pages()
  for at, edit page in pages {
    if says_noindex.get(at) == true { page.markup.robots.push("noindex") }
  }

  [document] = layouts.documents(pages) else panic("noindex changed which pages are together")
  expect Index.all.all(index => index.link != document.address)
}

test "each post is one result with its mirror, however much of the site was mirrored" (
  is_mirrored: [Bool; 4],
  has_banner: Bool,
  layout: Layout,
) {
  banner: Text = if has_banner { "<div id=saved>{prose("saved", 12)}</div>" } else { "" }
  var pages = List<SavedPage>(), expected = List<Text>()
  for topic in Topic.all {
    html = topic.title() + layout.around("blog", topic.entry(2, post_words))
    pages.push(saved(topic.link(), html))
    var line = topic.link()
    if is_mirrored[Int(topic)] {
      pages.push(saved("//mirror.example/{topic.name}", banner + html))
      line.add(" //mirror.example/{topic.name}")
    }

    expected.push(line)
  }

  expect samples.results(pages) == expected.sorted()
}

test "whichever elements hold a post and its teasers, it has its print view and no list" {
  (outer, inner) = (each("div", "section", "article"), each("div", "li", "article"))
  level = each(1, 2)
  own = "<{outer}>{Topic.rye.entry(level, post_words)}</{outer}>"
  others = [Topic.oat, :malt]
  teasers = others.map(topic => "<{inner}>{topic.entry(level + 1, 12)}</{inner}>").join("")
  entries = "<{outer}>{Topic.rye.entry(level + 1, post_words)}</{outer}>{teasers}"
  var pages: List<SavedPage> = [
    saved("/rye", Topic.rye.title() + own + teasers),
    saved("/rye/print", Topic.rye.title() + own),
  ]
  are_crawled = each(true, false)
  if are_crawled {
    pages += others.map(topic => saved(topic.link(), topic.entry(level, post_words)))
  }

  // Nothing else shows that it's a list.
  has_list = are_crawled or inner == "article"
  if has_list {
    pages.push(saved("/tag", "<title>Bread</title>{heading(level, "Bread")}{entries}"))
  }

  expect samples.results(pages).has("/rye /rye/print")
}

type Container = div | section | article

// How a post and its teasers are marked up, on its own page and on its print view.
data Theme {
  level: Int where 2 <= it <= 3,
  has_site_name: Bool,
  post: Container,
  label_level: Level?,
  teaser: Container,
  teaser_count: Int where 1 <= it <= 3,
}

fn Theme.html(self) -> Text {
  var html: Text = if @has_site_name { heading(1, "Crumb") } else { "" }
  html.add("<{@post.name}>{Topic.rye.entry(@level, post_words)}</{@post.name}>")
  if @label_level is some(level) { html.add(heading(level, "You may also like")) }
  for topic in suggested[..@teaser_count] {
    html.add("<{@teaser.name}>{topic.entry(@level + 1, 12)}</{@teaser.name}>")
  }

  html
}

test "a post and its print view with the same teasers are one result, whatever that's titled" (
  theme: Theme,
  is_crawled: [Bool; 3],
  is_claimed: Bool,
  has_footer: Bool,
) {
  title = each("", "Print view", "Crumb on paper")
  link = if is_claimed { canonical("/rye") } else { "" }
  footer = if has_footer { prose("printed", 20) } else { "" }
  print_view = "{link}<title>{title}</title>{theme.html()}{footer}"
  var pages: List<SavedPage> = [
    saved("/rye", Topic.rye.title() + theme.html()),
    saved("/rye/print", print_view),
  ]
  for at, topic in suggested {
    if is_crawled[at] {
      pages.push(saved(topic.link(), topic.title() + topic.entry(1, post_words)))
    }
  }

  expect samples.results(pages).has("/rye /rye/print")
}
