import ./crawl { SavedPage }
import ./crumb { at, long_dark_rye_text }
import ./samples { canonical, outline, post_on, prose, reasons_for, results, saved }

test "a tag page quotes both a post and one whose opening it has without a heading" {
  rye = post_on("rye", 200) + "<p><a href=/oat>On oat</a>" + prose("oat", 12)
  tag = post_on("rye", 200) + post_on("oat", 12)
  expect results([saved("/rye", rye), saved("/oat", post_on("oat", 200)), saved("/tag", tag)])
    == ["/oat", "/rye", "/tag"]
}

test "a stock phrase that opens one page doesn't make a second quote" {
  notice = "<h1>Terms</h1>{prose("terms", 10)}{prose("stock", 12)}{prose("legal", 80)}"
  long = "<h1>Range</h1>{prose("range", 900)}{prose("stock", 12)}{prose("legal", 80)}"
  pages = [
    saved("/terms", notice),
    saved("/new", "<h1>Range</h1>{prose("stock", 12)}{prose("new", 200)}"),
    saved("/old", long),
  ]
  expect reasons_for("/old", pages) == ["the only copy"]
}

test "two posts are two quotes, though each has the same stock line after its first paragraph" {
  (rye, oat) = (post_on("rye", 20) + prose("stock", 12), post_on("oat", 20) + prose("stock", 12))
  rest = prose("more", 300)
  pages = [
    saved("/rye", rye + rest),
    saved("/oat", oat + prose("else")),
    saved("/tag", rye + rest + oat),
  ]
  expect results(pages) == ["/oat", "/rye", "/tag"]
}

// What stands above each post's text.
type Naming = own_headline | under_site_name | same_headline | site_name_only | nothing

type ShortLength = Int where 15 <= it <= 60

// Posts that all begin with the same words.
data Series { naming: Naming, shared_words: Int where 10 <= it <= 40, is_own_paragraph: Bool }

fn Series.entry(self, topic: Str, word_count: Size) -> Text {
  heading: Text = match @naming {
    :own_headline | :under_site_name => "<h2>On {topic}</h2>"
    :same_headline => "<h2>Notes</h2>"
    :site_name_only | :nothing => ""
  }

  text = prose("series", @shared_words) + prose(topic, word_count)
  heading + if @is_own_paragraph { text } else { text.replace("</p><p>", " ") }
}

fn Series.page(self, link: Str, html: Str) -> SavedPage {
  saved(
    link,
    if @naming is :under_site_name | :site_name_only { "<h1>Crumb</h1>{html}" } else { html },
  )
}

test "a list stays apart from its posts, and they keep their copies, though they all begin alike" (
  series: Series,
  oat_words: ShortLength,
  is_excerpt: Bool,
  is_rye_first: Bool,
  is_claimed: Bool,
  has_more_pages: Bool,
) {
  // Without headlines, only a whole post is a quote.
  has_headlines = series.naming is not :site_name_only | :nothing
  (rye, oat) = (series.entry("rye", 500), series.entry("oat", oat_words))
  listed = if is_excerpt and has_headlines { series.entry("oat", 3) } else { oat }
  entries = if is_rye_first { rye + listed } else { listed + rye }
  link = if is_claimed { canonical("/rye") } else { "" }
  var pages: List<SavedPage> = [
    series.page("/oat", oat),
    series.page("/rye", rye),
    series.page("/tag", link + entries),
    saved("/rye/print", rye),
  ]
  if has_more_pages {
    pages.push(series.page("/malt", series.entry("malt", 45)))
    pages.push(series.page("/", series.entry("rye", 3) + series.entry("oat", 3)))
  }

  found = results(pages)
  expect found.has("/rye /rye/print") and found.has("/tag")
}

test "a list names just the posts that it quotes, though they all begin alike" {
  series = Series { naming: :own_headline, shared_words: 12, is_own_paragraph: each(false, true) }
  posts = [("corn", 30), ("malt", 40), ("oat", 50), ("rye", 600)].map(
    ((topic, word_count)) => (topic, series.entry(topic, word_count))
  )
  pages = posts.map(((topic, html)) => saved("/{topic}", html)) + [
    saved("/tag/a", posts[1].1 + posts[2].1),
    saved("/tag/b", posts[3].1 + posts[2].1 + posts[1].1),
  ]
  expect reasons_for("/tag/b", pages)
    == ["the only copy", "kept apart from the posts that it quotes: /malt, /oat, /rye"]
}

test "a post that repeats its first words doesn't quote an excerpt of itself as another post" {
  excerpt = each("", "<h1>Crumb</h1>") + post_on("rye", 20) + each("", post_on("oat", 20))

  // On the blog itself, the headline is on every page, and is dropped as the template.
  link = each("/", "//planet.example/")
  pages = [
    saved(link, excerpt),
    saved("/rye", "<h1>Crumb</h1>{post_on("rye", 20)}{prose("rye", 300)}"),
    saved("/rye/print", post_on("rye", 300)),
  ]
  expect results(pages).has("/rye /rye/print")
}

test "a list stays apart from a post with teasers, though all of the posts begin alike" {
  series = Series { naming: :own_headline, shared_words: 14, is_own_paragraph: false }
  (rye, malt, oat) = (series.entry("rye", 600), series.entry("malt", 600), series.entry("oat", 20))
  teaser = ["rye", "malt", "oat"].map(topic => series.entry(topic, 3).replace("h2>", "h3>"))
  title = each("", "<title>On rye</title>")
  expect results([
    saved("/", "<h1>Crumb</h1>{oat}{rye}"),
    saved("/malt", malt + teaser[0] + teaser[2]),
    saved("/oat", oat),
    saved("/rye", title + rye + teaser[1] + teaser[2]),
    saved("//mirror.example/rye", rye),
  ]).has("/")
}

test "a post that ends with a teaser for itself doesn't quote two posts" {
  latest = "<h3>On rye</h3>{prose("rye", 20)}"
  expect results([
    saved("//planet.example/", "<h1>Crumb</h1>{post_on("rye", 20)}"),
    saved("/rye", "<title>On rye</title><h1>Crumb</h1>{post_on("rye", 300)}{latest}"),
    saved("/rye/print", "<title>On rye</title>{post_on("rye", 300)}"),
  ]).has("/rye /rye/print")
}

const series_line = "<p>This post is part of my series on baking bread at home."

const porridge_text =
  "Toast rolled oats in butter until they smell of biscuits, then simmer them slowly in milk."

test "a tag page stays apart from two posts that begin with the same sentence" {
  (long, short) = ("{series_line} {long_dark_rye_text}", "{series_line} {porridge_text}")
  expect outline([
    at("/rye", "<title>Sour rye</title><h1>Sour rye</h1>{long}"),
    at("/oats", "<title>Porridge</title><h1>Porridge</h1>{short}"),
    at(
      "/tag/bread",
      "<title>Bread</title><h1>Bread</h1><h2>Sour rye</h2>{long}<h2>Porridge</h2>{short}",
    ),
  ])
    == [
      "https://crumb.example/oats",
      "  - the only copy",
      "https://crumb.example/rye",
      "  - the only copy",
      "https://crumb.example/tag/bread",
      "  - the only copy",
      "  - kept apart from the posts that it quotes: https://crumb.example/oats, https://crumb.example/rye",
    ]
}

test "a front page doesn't take the address of one of two posts that begin alike" {
  long = "<h1>Sour rye</h1>{series_line} {long_dark_rye_text}"
  short = "<h1>Porridge</h1>{series_line} {porridge_text}"
  pages = [("/2020/rye", long), ("/oats", short), ("/", long + short)].map(
    ((link, html)) => saved(link, "<title>Crumb</title>{html}")
  )
  expect samples.results(pages) == ["/", "/2020/rye", "/oats"]
}
