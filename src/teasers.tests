import ./blogs { Level, Post, Topic, heading, pages_of, post_words, suggested }
import ./crawl { SavedPage }
import ./crumb { at, oats_text, rye, rye_text, titled }
import ./layouts { Layout }
import ./samples { addresses, canonical, outline, prose, reasons_for, results, saved }

const title = "<title>Rye - Crumb</title>"

fn teaser(tag: Str, topic: Str) -> Text { "<{tag}>{topic}</{tag}>{prose(topic, 14)}" }

// These have 30 words.
fn two_teasers(tag: Str) -> Text { teaser(tag, "oat") + teaser(tag, "malt") }

fn other_posts() -> List<SavedPage> {
  ["oat", "malt"].map(topic => saved("/{topic}", "<h1>{topic}</h1>{prose(topic)}"))
}

fn is_roundup(html: Str, others: List<SavedPage> = []) -> Bool {
  reasons_for("/", other_posts() + others + [saved("/", html)])
    .any(reason => reason.starts_with("kept apart from the posts"))
}

test "a post needs 70% of the words before its first teaser" {
  expect not is_roundup("{title}<h1>Rye</h1>{prose("rye", 69)}{two_teasers("h2")}")
  expect is_roundup("{title}<h1>Rye</h1>{prose("rye", 68)}{two_teasers("h2")}")
  expect is_roundup("{title}{teaser("h2", "oat")}<h1>Rye</h1>{prose("rye")}{teaser("h2", "malt")}")
}

test "a post's title has to repeat its headline" {
  rest = prose("rye") + two_teasers("h2")
  expect is_roundup("<title>Crumb</title><h1>Rye</h1>{rest}")
  expect not is_roundup("{title}<h1>Rye (print view)</h1>{rest}")
}

test "every teaser has to be less prominent than the headline, and other headings needn't be" {
  post = "{title}<h2>Rye</h2>{prose("rye")}"
  expect is_roundup(post + teaser("h3", "oat") + teaser(each("h1", "h2"), "malt"))
  expect not is_roundup("{post}<h1>You may also like</h1>{two_teasers("h3")}")
}

test "another post's headline counts even without its text" {
  post = "{title}<h1>Rye</h1><h2>Corn</h2>{prose("rye")}{two_teasers("h2")}"
  expect not is_roundup(post)
  expect is_roundup(post, [saved("/corn", "<h1>Corn</h1>{prose("corn")}")])
}

test "equally prominent articles are still several posts" {
  post = "{title}<article><h1>Rye</h1>{prose("rye")}</article>"
  expect not is_roundup("{post}<article>{two_teasers("h2")}</article>")
  expect is_roundup("{post}<article><h1>Corn</h1>{two_teasers("h2")}</article>")
}

test "a list that gives its posts no headings has no teasers" {
  expect is_roundup("<title>Bread</title><h1>Bread</h1>{prose("oat")}{prose("malt")}")
}

test "the name of the site or of a tag isn't another post's headline" {
  rye = "<h2>Rye</h2>{prose("rye")}"
  home = saved("/home", "<title>Crumb</title><h1>Crumb</h1>{each(rye, "")}{two_teasers("h2")}")
  tag = saved("/tag", "<h1>Bread</h1>{two_teasers("h2")}")
  post = "<title>Rye</title><h1>Crumb</h1><h2>Rye</h2><h4>Bread</h4>{prose("rye")}"
  expect not is_roundup(post + two_teasers("h3"), [home, tag])
}

test "a tag page stays apart from a post that begins with the tag's name" {
  rye = saved("/rye", "{title}<h1>Rye</h1><h3>Bread</h3>{prose("rye")}")
  tag = "<title>Bread</title><h1>Bread</h1><h2>Rye</h2>{prose("rye")}{two_teasers("h2")}"
  expect is_roundup(tag, [rye])
}

test "a tag page stays apart from a post with the tag's name" {
  rye = saved("/rye", "{title}<h1>Rye</h1>{prose("rye")}")
  expect is_roundup("{title}<h1>Rye</h1><h2>Rye</h2>{prose("rye")}{two_teasers("h2")}", [rye])
}

test "a post may repeat its headline, or share it with the posts that it suggests" {
  post = "{title}<h1>Rye</h1>{prose("rye", 50)}<h2>Rye</h2>{prose("recipe", 50)}"
  expect not is_roundup(post + two_teasers("h2"), [saved("/print", post)])

  // Without one more post, the headline is on most pages, and is dropped as the site's template.
  more: List<SavedPage> = each([], [saved("/corn", prose("corn"))])
  earlier = ["a", "b"].map(week => saved("/{week}", "{title}<h1>Rye</h1>{prose(week)}"))
  namesakes = "<h2>Rye</h2>{prose("a", 14)}<h2>Rye</h2>{prose("b", 14)}"
  expect not is_roundup("{title}<h1>Rye</h1>{prose("rye")}{namesakes}", earlier + more)
}

test "teasers still count as text" {
  post = "{title}<h1>Rye</h1>{prose("rye")}"
  pages = other_posts() + [saved("/rye", post + two_teasers("h2"))]
  expect results(pages + [saved("/copy", post)]) == ["/copy", "/malt", "/oat", "/rye"]
  expect reasons_for("/copy", pages + [saved("/copy", canonical("/rye") + post)])
    == ["names /rye as canonical, and shares 76% of the text"]
}

test "each post is one result with its print view, whichever posts it suggests" (
  posts: [Post; 4],
  level: Level,
  layout: Layout,
) {
  documents = layouts.documents(pages_of(posts, level, layout))
  expect documents.map(document => addresses(document)).sorted()
    == Topic.all
      .map(topic => posts[Int(topic)].pages(topic, level, layout).map(page => page.listed_as))
      .sorted()
  expect documents.all(document => document.reasons.all(reason => reason.code != :roundup))
}

test "whichever elements hold a post and its teasers, it has its print view and no list" {
  (outer, inner) = (each("div", "section", "article"), each("div", "li", "article"))
  level = each(1, 2)
  own = "<{outer}>{Topic.rye.entry(level, post_words)}</{outer}>"
  others = [Topic.oat, :malt]
  teasers = others.map(topic => "<{inner}>{topic.entry(level + 1, 12)}</{inner}>").join("")
  entries = "<{outer}>{Topic.rye.entry(level + 1, post_words)}</{outer}>{teasers}"
  var pages: List<SavedPage> = [
    saved("/rye", Topic.rye.title() + own + teasers),
    saved("/rye/print", Topic.rye.title() + own),
  ]
  are_crawled = each(true, false)
  if are_crawled {
    pages += others.map(topic => saved(topic.link(), topic.entry(level, post_words)))
  }

  // Nothing else shows that it's a list.
  has_list = are_crawled or inner == "article"
  if has_list {
    pages.push(saved("/tag", "<title>Bread</title>{heading(level, "Bread")}{entries}"))
  }

  expect samples.results(pages).has("/rye /rye/print")
}

test "a list quotes both a post and one that the post suggests" {
  pages = other_posts() + [
    saved("/rye", "{title}<h1>Rye</h1>{prose("rye")}{two_teasers("h2")}"),
    saved("/tag", "<h1>Bread</h1><h2>Rye</h2>{prose("rye")}{teaser("h2", "oat")}"),
  ]
  expect reasons_for("/tag", pages)
    == ["the only copy", "kept apart from the posts that it quotes: /oat, /rye"]
}

test "a teaser that's on most of a site's pages is judged as any other is" {
  pages = ["rye", "corn", "spelt"].map(topic => {
    saved("/{topic}", "<title>{topic}</title><h1>{topic}</h1>{prose(topic)}{teaser("h2", "oat")}")
  })

  (top, expected) = each(
    ("<title>Rye</title><h1>rye</h1>", "/rye /rye/1"),
    ("<title>Bread</title><h1>rye</h1>", "/rye /rye/1"),
    ("<title>Bread</title><h2>rye</h2>", "/rye"),
  )
  copied = saved("/rye/1", top + prose("rye") + teaser("h2", "oat"))
  expect results(
    other_posts() + pages + [copied, saved("/barley", prose("x") + teaser("h2", "oat"))]
  ).has(expected)
}

// It has 102 words, and so 100 phrases.
fn rye_with_teasers() -> SavedPage {
  saved("/rye", "{title}<h1>Rye</h1>{prose("rye", 71)}{two_teasers("h3")}")
}

test "a retitled copy needs 90% of the text of the post itself" {
  copies =
    [11, 12].map(more => "<h1>Rye</h1>{prose("rye", 71)}{two_teasers("h3")}{prose("x", more)}")
  expect not is_roundup(copies[0], [rye_with_teasers()])
  expect is_roundup(copies[1], [rye_with_teasers(), saved("//a.example/", copies[0])])
}

test "a retitled copy needs the post's headings, in the same order and prominence" {
  (headline, teasers) = each(
    ("<h2>Rye</h2>", two_teasers("h3")),
    ("<h1>Rye</h1>", two_teasers("h2")),
    ("<h1>Bread</h1>", two_teasers("h3")),
    ("<h1>Bread</h1><h1>Rye</h1>", two_teasers("h3")),
    ("<h1>Rye</h1>", teaser("h3", "malt") + teaser("h3", "oat")),
  )
  expect is_roundup(headline + prose("rye", 71) + teasers, [rye_with_teasers()])
}

type Container = div | section | article

// How a post and its teasers are marked up, on its own page and on its print view.
data Theme {
  level: Int where 2 <= it <= 3,
  has_site_name: Bool,
  post: Container,
  label_level: Level?,
  teaser: Container,
  teaser_count: Int where 1 <= it <= 3,
}

fn Theme.html(self) -> Text {
  var html: Text = if @has_site_name { heading(1, "Crumb") } else { "" }
  html.add("<{@post.name}>{Topic.rye.entry(@level, post_words)}</{@post.name}>")
  if @label_level is some(level) { html.add(heading(level, "You may also like")) }
  for topic in suggested[..@teaser_count] {
    html.add("<{@teaser.name}>{topic.entry(@level + 1, 12)}</{@teaser.name}>")
  }

  html
}

test "a post and its print view with the same teasers are one result, whatever that's titled" (
  theme: Theme,
  is_crawled: [Bool; 3],
  is_claimed: Bool,
  has_footer: Bool,
) {
  retitled = each("", "Print view", "Crumb on paper")
  link = if is_claimed { canonical("/rye") } else { "" }
  footer = if has_footer { prose("printed", 20) } else { "" }
  print_view = "{link}<title>{retitled}</title>{theme.html()}{footer}"
  var pages: List<SavedPage> = [
    saved("/rye", Topic.rye.title() + theme.html()),
    saved("/rye/print", print_view),
  ]
  for at, topic in suggested {
    if is_crawled[at] {
      pages.push(saved(topic.link(), topic.title() + topic.entry(1, post_words)))
    }
  }

  expect samples.results(pages).has("/rye /rye/print")
}

const spelt_text = """
  <p>Spelt dough rises quickly and tears easily, so knead it briefly, watch it closely and bake it
  before it has quite doubled in size.</p>
  """

fn short_teasers(tag: Str) -> Text {
  "<{tag}>Porridge</{tag}><p>Toast the oats in a dry pan until they smell</p>"
    + "<{tag}>Quick spelt</{tag}><p>Spelt dough rises quickly and tears easily, so knead it</p>"
}

fn short_posts() -> List<SavedPage> {
  [at("/oats", titled("Porridge") + oats_text), at("/spelt", titled("Quick spelt") + spelt_text)]
}

test "a post that ends with teasers keeps its print view" {
  pages = [at("/rye", rye() + short_teasers("h3")), at("/rye/print", canonical("/rye") + rye())]
  expect outline(short_posts() + pages) == [
    "https://crumb.example/oats",
    "  - the only copy",
    "https://crumb.example/rye",
    "  - each of its aliases names an address other than its own",
    "  alias https://crumb.example/rye/print",
    "    - names https://crumb.example/rye as canonical, and shares 84% of the text",
    "https://crumb.example/spelt",
    "  - the only copy",
  ]
}

test "a post that ends with teasers gets its mirror, and not a tag page with the same text" {
  pages = [
    at("/rye", rye() + short_teasers("h3")),
    saved("https://mirror.example/rye", rye()),
    at("/tag/bread", "{titled("Bread")}<h2>Sour rye</h2>{rye_text}{short_teasers("h2")}"),
  ]
  expect outline(short_posts() + pages) == [
    "https://crumb.example/oats",
    "  - the only copy",
    "https://crumb.example/rye",
    "  - looks least like a print view, a tag page or a mirror",
    "  alias https://mirror.example/rye",
    "    - shares 84% of the text with https://crumb.example/rye",
    "https://crumb.example/spelt",
    "  - the only copy",
    "https://crumb.example/tag/bread",
    "  - the only copy",
    "  - kept apart from the posts that it quotes: https://crumb.example/oats, "
      + "https://crumb.example/rye, https://crumb.example/spelt",
  ]
}

test "a print view with its post's teasers needs no headline in its title" {
  body = rye_text + short_teasers("h3")
  pages = [
    at("/rye", titled("Sour rye") + body),
    at("/rye/print", "{canonical("/rye")}<title>Print view</title><h1>Sour rye</h1>{body}"),
    at("/tag/bread", "<title>Bread - Crumb</title><h2>Sour rye</h2>{body}"),
  ]
  expect outline(short_posts() + pages) == [
    "https://crumb.example/oats",
    "  - the only copy",
    "https://crumb.example/rye",
    "  - each of its aliases names an address other than its own",
    "  alias https://crumb.example/rye/print",
    "    - names https://crumb.example/rye as canonical, and shares 100% of the text",
    "https://crumb.example/spelt",
    "  - the only copy",
    "https://crumb.example/tag/bread",
    "  - the only copy",
    "  - kept apart from the posts that it quotes: https://crumb.example/oats, "
      + "https://crumb.example/rye, https://crumb.example/spelt",
  ]
}
