// Several <article>s are several posts, unless they only trail one.
import ./blogs { Topic, heading, post_words, suggested }
import ./crawl { SavedPage }
import ./crumb { as_entry, at, dark_rye, long_dark_rye_text }
import ./samples { canonical, outline, post_on, prose, reasons_for, results, saved }

test "the markup shows a roundup whose other posts weren't crawled" {
  tag = "<article>{post_on("rye", 900)}</article><article>{post_on("oat", 20)}</article>"
  expect results([saved("/rye", post_on("rye", 900)), saved("/tag", tag)]) == ["/rye", "/tag"]
  expect reasons_for("/tag", [saved("/tag", tag)])[1] == "kept apart from the posts that it quotes"
}

test "a tag page of two articles can't claim to be the first" {
  entries = "<article>{as_entry(dark_rye)}</article>"
    + "<article><h2>Barley</h2><p>A flat loaf from the islands.</p></article>"
  pages = [
    at("/rye", dark_rye),
    at("/tag/bread", "<title>Bread</title>{canonical("/rye")}{entries}"),
  ]
  expect outline(pages) == [
    "https://crumb.example/rye",
    "  - the only copy",
    "https://crumb.example/tag/bread",
    "  - the only copy",
    "  - its canonical link was not followed: it does not hold the same posts as https://crumb.example/rye",
    "  - kept apart from the posts that it quotes: https://crumb.example/rye",
  ]
}

test "lesser articles beside a post don't make it a roundup" {
  rye = "<article>{post_on("rye", 100)}</article>"
  cards = "<article><h3>Oat</h3></article><article><h3>Spelt</h3></article>"
  expect results([saved("/rye", rye + cards), saved("/rye/print", rye)]) == ["/rye /rye/print"]
}

test "lesser articles don't make a roundup of a post that isn't an article" {
  rye = "<title>On rye</title>{post_on("rye", 100)}"
  cards = "<article><h3>Oat</h3></article><article><h3>Spelt</h3></article>"
  expect results([saved("/rye", rye + cards), saved("/rye/print", rye)]) == ["/rye /rye/print"]
}

test "a post whose headline stands above its article keeps its print view, despite teasers" {
  top = "<title>Sour rye</title><h1>Sour rye</h1>"
  cards = """
    <h2>You may also like</h2>
    <article><h3>Porridge</h3><p>Toast rolled oats in butter until they smell of biscuits.</article>
    <article><h3>Spelt rolls</h3><p>An old grain that rises fast and needs a gentle hand.</article>
    """
  expect outline([
    at("/rye", "{top}<article><p>{long_dark_rye_text}</article>{cards}"),
    at("/rye/print", "{canonical("https://crumb.example/rye")}{top}<p>{long_dark_rye_text}"),
  ])
    == [
      "https://crumb.example/rye",
      "  - each of its aliases names an address other than its own",
      "  alias https://crumb.example/rye/print",
      "    - names https://crumb.example/rye as canonical, and shares 87% of the text",
    ]
}

// How a post that's an article is marked up, apart from where its headline stands.
data Article {
  level: Int where 2 <= it <= 3,
  has_site_name: Bool,
  is_titled: Bool,
  has_byline: Bool,
  subheading_depth: Int where 0 <= it <= 2,  // It has no subheading at 0.
  has_label: Bool,
  card_depth: Int where 0 <= it <= 2,
  card_count: Int where 1 <= it <= 3,
}

fn Article.top(self) -> Text {
  heading(@level, "On rye") + if @has_byline { prose("by", 12) } else { "" }
}

fn Article.body(self) -> Text {
  depth = @subheading_depth
  subheading = if depth > 0 { heading(@level + depth, "Method") } else { "" }
  prose("rye", post_words) + subheading + prose("method")
}

fn Article.pages(self, is_headline_inside: Bool, is_crawled: [Bool]) -> List<SavedPage> {
  title = if @is_titled { Topic.rye.title() } else { "" }
  var html = title + if @has_site_name { heading(1, "Crumb") } else { "" }
  html.add(if is_headline_inside { "<article>{@top()}" } else { "{@top()}<article>" })
  html.add("{@body()}</article>")

  // With no heading at all, the cards would be just like the entries of a list.
  if @has_label or @card_depth == 0 { html.add(heading(@level + 1, "You may also like")) }
  for topic in suggested[..@card_count] {
    card = if @card_depth > 0 {
      topic.entry(@level + @card_depth, 12)
    } else {
      prose(topic.name, 12)
    }

    html.add("<article>{card}</article>")
  }

  var pages: List<SavedPage> = [saved("/rye", html), saved("/rye/print", title + @top() + @body())]
  for at, topic in suggested {
    if is_crawled[at] { pages.push(saved(topic.link(), topic.entry(1, post_words))) }
  }

  pages
}

test "it makes no difference whether a post's headline is inside its article or above it" (
  article: Article,
  is_crawled: [Bool; 3],
) {
  found = samples.results(article.pages(is_headline_inside: false, is_crawled))
  expect found == samples.results(article.pages(is_headline_inside: true, is_crawled))
  if article.is_titled or is_crawled.all(crawled => not crawled) {
    expect found.has("/rye /rye/print")
  }
}

test "a list's name above its first article doesn't make it one post" {
  (rye, oat, malt) = (prose("rye", 400), prose("oat", 12), prose("malt", 12))
  entries: Text = each(
    "<article>{rye}</article><article>{oat}</article>",
    "<article><h2>On rye</h2>{rye}</article><article><h2>On oat</h2>{oat}</article>",
    "<h2>On rye</h2><article>{rye}</article><h2>On oat</h2><article>{oat}</article>",
    "<h2>On rye</h2><article>{rye}</article><article><h2>On oat</h2>{oat}</article>"
      + "<article><h2>On malt</h2>{malt}</article>",
    "<article>{prose("about", 12)}</article><article><h2>On rye</h2>{rye}</article>"
      + "<article><h2>On oat</h2>{oat}</article>",
  )
  description = each("", prose("bread", 12))
  expect samples.results([
    saved("/rye", Topic.rye.title() + Topic.rye.entry(1, 400)),
    saved("/tag", "{canonical("/rye")}<title>Bread</title><h1>Bread</h1>{description}{entries}"),
  ]) == ["/rye", "/tag"]
}
