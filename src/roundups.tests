import ./blogs { Level, Post, Topic, heading, pages_of, post_words, suggested }
import ./crawl { SavedPage }
import ./layouts { Layout }
import ./samples { canonical, prose, reasons_for, results, saved }

fn post(topic: Str, word_count: Size) -> Text { "<h2>On {topic}</h2>{prose(topic, word_count)}" }

test "a tag page isn't a copy of the post that makes up most of it" {
  (rye, oat) = each((post("rye", 900), post("oat", 20)), (prose("rye", 900), prose("oat", 20)))
  pages = [saved("/rye", rye), saved("/oat", oat), saved("/t", canonical("/rye") + rye + oat)]
  expect results(pages) == ["/oat", "/rye", "/t"]
  expect reasons_for("/rye", pages) == ["the only copy"]
  expect reasons_for("/t", pages) == [
    "the only copy",
    "its canonical link was not followed: it does not hold the same posts as /rye",
    "kept apart from the posts that it quotes: /oat, /rye",
  ]
}

test "excerpts under their headlines are quotes" {
  pages = [
    saved("/", "<h1>Home</h1>{post("rye", each(15, 900))}{post("oat", 15)}"),
    saved("/rye", post("rye", 900)),
    saved("/oat", post("oat", 900)),
  ]
  expect results(pages) == ["/", "/oat", "/rye"]
  expect reasons_for("/", pages)[1] == "kept apart from the posts that it quotes: /oat, /rye"
}

test "the markup shows a roundup whose other posts weren't crawled" {
  tag = "<article>{post("rye", 900)}</article><article>{post("oat", 20)}</article>"
  expect results([saved("/rye", post("rye", 900)), saved("/tag", tag)]) == ["/rye", "/tag"]
  expect reasons_for("/tag", [saved("/tag", tag)])[1] == "kept apart from the posts that it quotes"
}

test "lesser articles beside a post don't make it a roundup" {
  rye = "<article>{post("rye", 100)}</article>"
  cards = "<article><h3>Oat</h3></article><article><h3>Spelt</h3></article>"
  expect results([saved("/rye", rye + cards), saved("/rye/print", rye)]) == ["/rye /rye/print"]
}

test "a tag page with one post is a copy of it" {
  rye = post("rye", 100)
  expect results([saved("/rye-bread", rye), saved("/tag/a", "<h1>Tag: a</h1>{rye}")])
    == ["/rye-bread /tag/a"]
}

test "a roundup has copies of its own" {
  (rye, oat) = (post("rye", 100), post("oat", 100))
  pages = [saved("/rye", rye), saved("/oat", oat), saved("/", rye + oat), saved("/1", rye + oat)]
  expect results(pages) == ["/ /1", "/oat", "/rye"]
}

test "copies that share a banner don't quote each other" {
  var pages = ["rye", "oat"].map(topic => saved("/{topic}", post(topic, 200)))
  for (link, topic) in [("/rye/1", "rye"), ("/rye/2", "rye"), ("/oat/1", "oat")] {
    pages.push(saved(link, "<h2>On {topic}</h2>{prose("banner", 15)}{prose(topic, 200)}"))
  }

  expect results(pages) == ["/oat /oat/1", "/rye /rye/1 /rye/2"]
}

test "a post that quotes one other isn't a roundup, even if it has a copy" {
  reply = post("rye", 100) + prose("oat", 30)
  pages = [saved("/rye", reply), saved("/rye/print", reply), saved("/oat", prose("oat", 30))]
  expect reasons_for("/rye/print", pages) == ["shares 100% of the text with /rye"]
}

test "a tag page isn't a copy of a post that itself quotes several" {
  posts = ["a", "b", "c"].map(topic => saved("/{topic}", post(topic, 20)))
  digest = post("week", 900) + post("a", 20) + post("b", 20)
  expect results(posts + [saved("/digest", digest), saved("/tag", digest + post("c", 20))]).size
    == 5
}

test "tag pages that share only their longest post stay apart" {
  (rye, oat, malt) = (post("rye", 900), post("oat", 20), post("malt", 20))
  pages = [saved("/rye", rye), saved("/oat", oat), saved("/malt", malt)]
  expect results(pages + [saved("/1", rye + oat), saved("/2", rye + malt)]).size == 5
}

test "a digest with much text of its own has copies too" {
  posts = ["a", "b"].map(topic => saved("/{topic}", post(topic, 20)))
  digest = post("week", 900) + post("a", 20) + post("b", 20)
  expect results(posts + ["/1", "/2", "/3"].map(link => saved(link, digest)))
    == ["/1 /2 /3", "/a", "/b"]
}

test "a tag page that cuts its first post short still quotes it" {
  tag = canonical("/rye") + post("rye", 150) + post("oat", 12)
  pages = [saved("/rye", post("rye", 200)), saved("/oat", post("oat", 200)), saved("/tag", tag)]
  expect results(pages) == ["/oat", "/rye", "/tag"]
}

test "a tag page quotes both a post and one whose opening it has without a heading" {
  rye = post("rye", 200) + "<p><a href=/oat>On oat</a>" + prose("oat", 12)
  tag = post("rye", 200) + post("oat", 12)
  expect results([saved("/rye", rye), saved("/oat", post("oat", 200)), saved("/tag", tag)])
    == ["/oat", "/rye", "/tag"]
}

test "a stock phrase that opens one page doesn't make a second quote" {
  notice = "<h1>Terms</h1>{prose("terms", 10)}{prose("stock", 12)}{prose("legal", 80)}"
  long = "<h1>Range</h1>{prose("range", 900)}{prose("stock", 12)}{prose("legal", 80)}"
  pages = [
    saved("/terms", notice),
    saved("/new", "<h1>Range</h1>{prose("stock", 12)}{prose("new", 200)}"),
    saved("/old", long),
  ]
  expect reasons_for("/old", pages) == ["the only copy"]
}

test "a tag page quotes posts whose headlines are in their own headers" {
  (rye, oat) = (post_with_header("rye", 200), post_with_header("oat", 200))
  pages = [saved("/rye", rye), saved("/oat", oat), saved("/t", rye + post_with_header("oat", 20))]
  expect results(pages) == ["/oat", "/rye", "/t"]
}

fn post_with_header(topic: Str, word_count: Size) -> Text {
  "<div class=post><header><h2>On {topic}</h2></header>{prose(topic, word_count)}</div>"
}

// A text of 102 words has 100 phrases.
test "without its headline, it takes 80% of a post to quote it" {
  (word_count, is_quoted) = each((82, true), (81, false))
  rye = prose("rye", 900)
  tag = saved("/tag", rye + prose("oat", word_count))
  expect results([saved("/rye", rye), saved("/oat", prose("oat", 102)), tag]).has("/tag")
    == is_quoted
}

test "an excerpt is a quote, though the post begins with a byline" {
  oat = "<h2>On oat</h2><p>Posted on May 3, 2024 by Ann Baker in Bread and Grains{prose("oat")}"
  tag = post("rye", 200) + post("oat", 25)
  expect results([saved("/rye", post("rye", 200)), saved("/oat", oat), saved("/tag", tag)])
    == ["/oat", "/rye", "/tag"]
}

// How a blog begins its posts, and divides them into paragraphs.
data Style {
  byline_words: Int where 0 <= it <= 20,
  lists_show_byline: Bool,
  first_words: Int where 1 <= it <= 40,
  later_words: Int where 4 <= it <= 40,
  lists_keep_paragraphs: Bool,
}

fn Style.entry(self, topic: Str, word_count: Size, is_listed: Bool) -> Text {
  var html = "<h2>On {topic}</h2>"
  if @lists_show_byline or not is_listed { html.add(prose("by", @byline_words)) }
  html.add("<p>")
  for at in 0..word_count {
    is_break = at >= @first_words and (at - @first_words) % @later_words == 0
    if is_break and (@lists_keep_paragraphs or not is_listed) { html.add("<p>") }
    html.add("{topic}{at} ")
  }

  html
}

test "a list stays apart from its posts, however they begin" (style: Style, is_teaser_first: Bool) {
  pages = ["/oat", "/oat/print", "/rye", "/rye/print"].map(
    link => saved(link, style.entry(link[1..4], 300, is_listed: false))
  )
  (rye, oat) = (style.entry("rye", 300, is_listed: true), style.entry("oat", 12, is_listed: true))
  tag = if is_teaser_first { oat + rye } else { rye + oat }
  expect results(pages + [saved("/tag", tag)]) == ["/oat /oat/print", "/rye /rye/print", "/tag"]
}

test "a list stays apart however its posts begin, even if most pages suggest one" (style: Style) {
  teaser = style.entry("oat", 12, is_listed: true).replace("h2>", "h3>")
  pages = ["rye", "malt", "corn"].map(topic => {
    saved(
      "/{topic}",
      "<title>On {topic}</title>{style.entry(topic, 300, is_listed: false)}{teaser}",
    )
  })

  oat = saved("/oat", style.entry("oat", 300, is_listed: false))

  // Without a name, it has just the headings of the post, and so counts as that post.
  (name, rest): (Text, List<Text>) = each(("<h1>Bread</h1>", ["/rye", "/tag"]), ("", ["/rye /tag"]))
  tag = saved("/tag", name + style.entry("rye", 300, is_listed: true) + teaser)
  expect results(pages + [oat, tag]) == ["/corn", "/malt", "/oat"] + rest
}

test "pages with one name don't quote each other by a stock line near the top" {
  name = each("<h1>Notes</h1>", "<title>Notes</title><h1>Crumb</h1><h1>Notes</h1>")
  pages = [
    saved("/a", name + prose("a", 15) + prose("beta", 12) + prose("rye")),
    saved("/b", name + prose("b", 15) + prose("dated", 12) + prose("oat")),
    saved("/c", name + prose("c", 15) + prose("beta", 12) + prose("dated", 12) + prose("malt")),
  ]
  expect reasons_for("/c", pages) == ["the only copy"]
}

test "two posts are two quotes, though each has the same stock line after its first paragraph" {
  (rye, oat) = (post("rye", 20) + prose("stock", 12), post("oat", 20) + prose("stock", 12))
  rest = prose("more", 300)
  pages = [
    saved("/rye", rye + rest),
    saved("/oat", oat + prose("else")),
    saved("/tag", rye + rest + oat),
  ]
  expect results(pages) == ["/oat", "/rye", "/tag"]
}

test "lesser articles don't make a roundup of a post that isn't an article" {
  rye = "<title>On rye</title>{post("rye", 100)}"
  cards = "<article><h3>Oat</h3></article><article><h3>Spelt</h3></article>"
  expect results([saved("/rye", rye + cards), saved("/rye/print", rye)]) == ["/rye /rye/print"]
}

test "a tag page quotes posts whose headlines it wraps in a div" {
  tag = "<h2><div>On rye</div></h2>{prose("rye", 200)}<h2><div>On oat</div></h2>{prose("oat", 20)}"
  pages = [saved("/rye", post("rye", 200)), saved("/oat", post("oat", 200)), saved("/t", tag)]
  expect results(pages) == ["/oat", "/rye", "/t"]
}

// What stands above each post's text.
type Naming = own_headline | under_site_name | same_headline | site_name_only | nothing

type ShortLength = Int where 15 <= it <= 60

// Posts that all begin with the same words.
data Series { naming: Naming, shared_words: Int where 10 <= it <= 40, is_own_paragraph: Bool }

fn Series.entry(self, topic: Str, word_count: Size) -> Text {
  heading: Text = match @naming {
    :own_headline | :under_site_name => "<h2>On {topic}</h2>"
    :same_headline => "<h2>Notes</h2>"
    :site_name_only | :nothing => ""
  }

  text = prose("series", @shared_words) + prose(topic, word_count)
  heading + if @is_own_paragraph { text } else { text.replace("</p><p>", " ") }
}

fn Series.page(self, link: Str, html: Str) -> SavedPage {
  saved(
    link,
    if @naming is :under_site_name | :site_name_only { "<h1>Crumb</h1>{html}" } else { html },
  )
}

test "a list stays apart from its posts, and they keep their copies, though they all begin alike" (
  series: Series,
  oat_words: ShortLength,
  is_excerpt: Bool,
  is_rye_first: Bool,
  is_claimed: Bool,
  has_more_pages: Bool,
) {
  // Without headlines, only a whole post is a quote.
  has_headlines = series.naming is not :site_name_only | :nothing
  (rye, oat) = (series.entry("rye", 500), series.entry("oat", oat_words))
  listed = if is_excerpt and has_headlines { series.entry("oat", 3) } else { oat }
  entries = if is_rye_first { rye + listed } else { listed + rye }
  link = if is_claimed { canonical("/rye") } else { "" }
  var pages: List<SavedPage> = [
    series.page("/oat", oat),
    series.page("/rye", rye),
    series.page("/tag", link + entries),
    saved("/rye/print", rye),
  ]
  if has_more_pages {
    pages.push(series.page("/malt", series.entry("malt", 45)))
    pages.push(series.page("/", series.entry("rye", 3) + series.entry("oat", 3)))
  }

  found = results(pages)
  expect found.has("/rye /rye/print") and found.has("/tag")
}

test "a list names just the posts that it quotes, though they all begin alike" {
  series = Series { naming: :own_headline, shared_words: 12, is_own_paragraph: each(false, true) }
  posts = [("corn", 30), ("malt", 40), ("oat", 50), ("rye", 600)].map(
    ((topic, word_count)) => (topic, series.entry(topic, word_count))
  )
  pages = posts.map(((topic, html)) => saved("/{topic}", html)) + [
    saved("/tag/a", posts[1].1 + posts[2].1),
    saved("/tag/b", posts[3].1 + posts[2].1 + posts[1].1),
  ]
  expect reasons_for("/tag/b", pages)
    == ["the only copy", "kept apart from the posts that it quotes: /malt, /oat, /rye"]
}

test "a post that repeats its first words doesn't quote an excerpt of itself as another post" {
  excerpt = each("", "<h1>Crumb</h1>") + post("rye", 20) + each("", post("oat", 20))

  // On the blog itself, the headline is on every page, and is dropped as the template.
  link = each("/", "//planet.example/")
  pages = [
    saved(link, excerpt),
    saved("/rye", "<h1>Crumb</h1>{post("rye", 20)}{prose("rye", 300)}"),
    saved("/rye/print", post("rye", 300)),
  ]
  expect results(pages).has("/rye /rye/print")
}

test "a list stays apart from a post with teasers, though all of the posts begin alike" {
  series = Series { naming: :own_headline, shared_words: 14, is_own_paragraph: false }
  (rye, malt, oat) = (series.entry("rye", 600), series.entry("malt", 600), series.entry("oat", 20))
  teaser = ["rye", "malt", "oat"].map(topic => series.entry(topic, 3).replace("h2>", "h3>"))
  title = each("", "<title>On rye</title>")
  expect results([
    saved("/", "<h1>Crumb</h1>{oat}{rye}"),
    saved("/malt", malt + teaser[0] + teaser[2]),
    saved("/oat", oat),
    saved("/rye", title + rye + teaser[1] + teaser[2]),
    saved("//mirror.example/rye", rye),
  ]).has("/")
}

test "a post that ends with a teaser for itself doesn't quote two posts" {
  latest = "<h3>On rye</h3>{prose("rye", 20)}"
  expect results([
    saved("//planet.example/", "<h1>Crumb</h1>{post("rye", 20)}"),
    saved("/rye", "<title>On rye</title><h1>Crumb</h1>{post("rye", 300)}{latest}"),
    saved("/rye/print", "<title>On rye</title>{post("rye", 300)}"),
  ]).has("/rye /rye/print")
}

// A list of several posts, nearly all of whose text is from the first.
data TagPage {
  lead: Topic,
  lead_words: Int where 150 <= it <= post_words,
  others: List<Topic>,
  name_level: Level?,
  lead_level: Level,
  others_level: Level,
  names_lead: Bool,
}

fn TagPage.html(self, layout: Layout) -> Text {
  var head = "<title>Bread - Crumb</title>", html = ""
  if @names_lead { head.add(canonical(@lead.link())) }
  if @name_level is some(level) { html.add(heading(level, "Bread")) }
  html.add(@lead.entry(@lead_level, @lead_words))
  for other in @teased() { html.add(other.entry(@others_level, 12)) }
  head + layout.around("blog", html)
}

fn TagPage.teased(self) -> List<Topic> {
  others = Topic.all.filter(other => other != @lead and @others.has(other))
  if not others.is_empty() { return others }
  if @lead == :rye { [:oat] } else { [:rye] }
}

// With its first post's very headings and 90% of its phrases, it may as well be a print view.
fn TagPage.counts_as(self, post: Post, level: Level) -> Bool {
  teased = Topic.all.filter(other => other != @lead and post.suggested.has(other))
  has_levels = @name_level is none and @lead_level == level and @others_level == level + 1

  // Each entry that's cut short loses the two phrases that run on into the next.
  teaser_words = post.print_view.teaser_words
  cuts = Int(@lead_words < post_words) + Int(teaser_words > 12) * (teased.size - 1)
  in_both = @lead_words + 14 * teased.size - 2 * cuts
  in_post = post_words + (2 + teaser_words) * teased.size
  has_levels and @teased() == teased and 10 * in_both >= 9 * in_post
}

fn expect_apart_unless_copy(tag: TagPage, posts: [Post; 4], level: Level, layout: Layout) {
  pages = pages_of(posts, level, layout) + [saved("/tag", tag.html(layout))]
  lead = posts[Int(tag.lead)]
  var expected = "/tag"
  if tag.counts_as(lead, level) {
    expected = lead.pages(tag.lead, level, layout).map(page => page.listed_as).join(" ") + " /tag"
  }

  expect samples.results(pages).has(expected)
}

test "a list of several posts is in no result with any of them, unless it counts as a copy" (
  posts: [Post; 4],
  level: Level,
  tag: TagPage,
  layout: Layout,
) {
  expect_apart_unless_copy(tag, posts, level, layout)
}

// Generated lists seldom have just their first post's headings.
test "a list with its first post's headings is a copy from 90% of the text" (
  posts: [Post; 4],
  drawn: TagPage,
  layout: Layout,
) {
  others = posts[Int(drawn.lead)].suggested
  tag = TagPage { ..drawn, others, name_level: none, lead_level: 2, others_level: 3 }
  expect_apart_unless_copy(tag, posts, 2, layout)
}

// Generated blogs seldom have one heading on most of their pages, as a site's template is.
test "a list of several posts stays apart, even if every post suggests one of them" {
  posts = [Post { suggested: [:oat], print_view: each(:missing, :with_teasers) }; 4]
  (lead, other) = each((Topic.rye, Topic.oat), (Topic.oat, Topic.rye))
  tag = TagPage {
    lead,
    lead_words: each(150, post_words),
    others: [other],
    name_level: each(none, 1),
    lead_level: each(1, 2, 3),
    others_level: each(1, 2, 3),
    names_lead: true,
  }

  expect_apart_unless_copy(tag, posts, 1, :plain)
}
