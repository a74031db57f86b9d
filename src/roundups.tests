import ./blogs { Level, Post, Topic, heading, pages_of, post_words, suggested }
import ./layouts { Layout }
import ./samples { canonical, post_on, prose, reasons_for, results, saved }

test "a tag page isn't a copy of the post that makes up most of it" {
  (rye, oat) =
    each((post_on("rye", 900), post_on("oat", 20)), (prose("rye", 900), prose("oat", 20)))
  pages = [saved("/rye", rye), saved("/oat", oat), saved("/t", canonical("/rye") + rye + oat)]
  expect results(pages) == ["/oat", "/rye", "/t"]
  expect reasons_for("/rye", pages) == ["the only copy"]
  expect reasons_for("/t", pages) == [
    "the only copy",
    "its canonical link was not followed: it does not hold the same posts as /rye",
    "kept apart from the posts that it quotes: /oat, /rye",
  ]
}

test "excerpts under their headlines are quotes" {
  pages = [
    saved("/", "<h1>Home</h1>{post_on("rye", each(15, 900))}{post_on("oat", 15)}"),
    saved("/rye", post_on("rye", 900)),
    saved("/oat", post_on("oat", 900)),
  ]
  expect results(pages) == ["/", "/oat", "/rye"]
  expect reasons_for("/", pages)[1] == "kept apart from the posts that it quotes: /oat, /rye"
}

test "a tag page with one post is a copy of it" {
  rye = post_on("rye", 100)
  expect results([saved("/rye-bread", rye), saved("/tag/a", "<h1>Tag: a</h1>{rye}")])
    == ["/rye-bread /tag/a"]
}

test "a roundup has copies of its own" {
  (rye, oat) = (post_on("rye", 100), post_on("oat", 100))
  pages = [saved("/rye", rye), saved("/oat", oat), saved("/", rye + oat), saved("/1", rye + oat)]
  expect results(pages) == ["/ /1", "/oat", "/rye"]
}

test "copies that share a banner don't quote each other" {
  var pages = ["rye", "oat"].map(topic => saved("/{topic}", post_on(topic, 200)))
  for (link, topic) in [("/rye/1", "rye"), ("/rye/2", "rye"), ("/oat/1", "oat")] {
    pages.push(saved(link, "<h2>On {topic}</h2>{prose("banner", 15)}{prose(topic, 200)}"))
  }

  expect results(pages) == ["/oat /oat/1", "/rye /rye/1 /rye/2"]
}

test "a post that quotes one other isn't a roundup, even if it has a copy" {
  reply = post_on("rye", 100) + prose("oat", 30)
  pages = [saved("/rye", reply), saved("/rye/print", reply), saved("/oat", prose("oat", 30))]
  expect reasons_for("/rye/print", pages) == ["shares 100% of the text with /rye"]
}

test "a tag page isn't a copy of a post that itself quotes several" {
  posts = ["a", "b", "c"].map(topic => saved("/{topic}", post_on(topic, 20)))
  digest = post_on("week", 900) + post_on("a", 20) + post_on("b", 20)
  expect results(posts + [saved("/digest", digest), saved("/tag", digest + post_on("c", 20))]).size
    == 5
}

test "tag pages that share only their longest post stay apart" {
  (rye, oat, malt) = (post_on("rye", 900), post_on("oat", 20), post_on("malt", 20))
  pages = [saved("/rye", rye), saved("/oat", oat), saved("/malt", malt)]
  expect results(pages + [saved("/1", rye + oat), saved("/2", rye + malt)]).size == 5
}

test "a digest with much text of its own has copies too" {
  posts = ["a", "b"].map(topic => saved("/{topic}", post_on(topic, 20)))
  digest = post_on("week", 900) + post_on("a", 20) + post_on("b", 20)
  expect results(posts + ["/1", "/2", "/3"].map(link => saved(link, digest)))
    == ["/1 /2 /3", "/a", "/b"]
}

test "a tag page that cuts its first post short still quotes it" {
  tag = canonical("/rye") + post_on("rye", 150) + post_on("oat", 12)
  pages = [
    saved("/rye", post_on("rye", 200)),
    saved("/oat", post_on("oat", 200)),
    saved("/tag", tag),
  ]
  expect results(pages) == ["/oat", "/rye", "/tag"]
}

test "a tag page quotes posts whose headlines are in their own headers" {
  (rye, oat) = (post_with_header("rye", 200), post_with_header("oat", 200))
  pages = [saved("/rye", rye), saved("/oat", oat), saved("/t", rye + post_with_header("oat", 20))]
  expect results(pages) == ["/oat", "/rye", "/t"]
}

fn post_with_header(topic: Str, word_count: Size) -> Text {
  "<div class=post><header><h2>On {topic}</h2></header>{prose(topic, word_count)}</div>"
}

// A text of 102 words has 100 phrases.
test "without its headline, it takes 80% of a post to quote it" {
  (word_count, is_quoted) = each((82, true), (81, false))
  rye = prose("rye", 900)
  tag = saved("/tag", rye + prose("oat", word_count))
  expect results([saved("/rye", rye), saved("/oat", prose("oat", 102)), tag]).has("/tag")
    == is_quoted
}

test "an excerpt is a quote, though the post begins with a byline" {
  oat = "<h2>On oat</h2><p>Posted on May 3, 2024 by Ann Baker in Bread and Grains{prose("oat")}"
  tag = post_on("rye", 200) + post_on("oat", 25)
  expect results([saved("/rye", post_on("rye", 200)), saved("/oat", oat), saved("/tag", tag)])
    == ["/oat", "/rye", "/tag"]
}

// How a blog begins its posts, and divides them into paragraphs.
data Style {
  byline_words: Int where 0 <= it <= 20,
  lists_show_byline: Bool,
  first_words: Int where 1 <= it <= 40,
  later_words: Int where 4 <= it <= 40,
  lists_keep_paragraphs: Bool,
}

fn Style.entry(self, topic: Str, word_count: Size, is_listed: Bool) -> Text {
  var html = "<h2>On {topic}</h2>"
  if @lists_show_byline or not is_listed { html.add(prose("by", @byline_words)) }
  html.add("<p>")
  for at in 0..word_count {
    is_break = at >= @first_words and (at - @first_words) % @later_words == 0
    if is_break and (@lists_keep_paragraphs or not is_listed) { html.add("<p>") }
    html.add("{topic}{at} ")
  }

  html
}

test "a list stays apart from its posts, however they begin" (style: Style, is_teaser_first: Bool) {
  pages = ["/oat", "/oat/print", "/rye", "/rye/print"].map(
    link => saved(link, style.entry(link[1..4], 300, is_listed: false))
  )
  (rye, oat) = (style.entry("rye", 300, is_listed: true), style.entry("oat", 12, is_listed: true))
  tag = if is_teaser_first { oat + rye } else { rye + oat }
  expect results(pages + [saved("/tag", tag)]) == ["/oat /oat/print", "/rye /rye/print", "/tag"]
}

test "a list stays apart however its posts begin, even if most pages suggest one" (style: Style) {
  teaser = style.entry("oat", 12, is_listed: true).replace("h2>", "h3>")
  pages = ["rye", "malt", "corn"].map(topic => {
    saved(
      "/{topic}",
      "<title>On {topic}</title>{style.entry(topic, 300, is_listed: false)}{teaser}",
    )
  })

  oat = saved("/oat", style.entry("oat", 300, is_listed: false))

  // Without a name, it has just the headings of the post, and so counts as that post.
  (name, rest): (Text, List<Text>) = each(("<h1>Bread</h1>", ["/rye", "/tag"]), ("", ["/rye /tag"]))
  tag = saved("/tag", name + style.entry("rye", 300, is_listed: true) + teaser)
  expect results(pages + [oat, tag]) == ["/corn", "/malt", "/oat"] + rest
}

test "pages with one name don't quote each other by a stock line near the top" {
  name = each("<h1>Notes</h1>", "<title>Notes</title><h1>Crumb</h1><h1>Notes</h1>")
  pages = [
    saved("/a", name + prose("a", 15) + prose("beta", 12) + prose("rye")),
    saved("/b", name + prose("b", 15) + prose("dated", 12) + prose("oat")),
    saved("/c", name + prose("c", 15) + prose("beta", 12) + prose("dated", 12) + prose("malt")),
  ]
  expect reasons_for("/c", pages) == ["the only copy"]
}

test "a tag page quotes posts whose headlines it wraps in a div" {
  tag = "<h2><div>On rye</div></h2>{prose("rye", 200)}<h2><div>On oat</div></h2>{prose("oat", 20)}"
  pages = [saved("/rye", post_on("rye", 200)), saved("/oat", post_on("oat", 200)), saved("/t", tag)]
  expect results(pages) == ["/oat", "/rye", "/t"]
}

// A list of several posts, nearly all of whose text is from the first.
data TagPage {
  lead: Topic,
  lead_words: Int where 150 <= it <= post_words,
  others: List<Topic>,
  name_level: Level?,
  lead_level: Level,
  others_level: Level,
  names_lead: Bool,
}

fn TagPage.html(self, layout: Layout) -> Text {
  var head = "<title>Bread - Crumb</title>", html = ""
  if @names_lead { head.add(canonical(@lead.link())) }
  if @name_level is some(level) { html.add(heading(level, "Bread")) }
  html.add(@lead.entry(@lead_level, @lead_words))
  for other in @teased() { html.add(other.entry(@others_level, 12)) }
  head + layout.around("blog", html)
}

fn TagPage.teased(self) -> List<Topic> {
  others = Topic.all.filter(other => other != @lead and @others.has(other))
  if not others.is_empty() { return others }
  if @lead == :rye { [:oat] } else { [:rye] }
}

// With its first post's very headings and 90% of its phrases, it may as well be a print view.
fn TagPage.counts_as(self, post: Post, level: Level) -> Bool {
  teased = Topic.all.filter(other => other != @lead and post.suggested.has(other))
  has_levels = @name_level is none and @lead_level == level and @others_level == level + 1

  // Each entry that's cut short loses the two phrases that run on into the next.
  teaser_words = post.print_view.teaser_words
  cuts = Int(@lead_words < post_words) + Int(teaser_words > 12) * (teased.size - 1)
  in_both = @lead_words + 14 * teased.size - 2 * cuts
  in_post = post_words + (2 + teaser_words) * teased.size
  has_levels and @teased() == teased and 10 * in_both >= 9 * in_post
}

fn expect_apart_unless_copy(tag: TagPage, posts: [Post; 4], level: Level, layout: Layout) {
  pages = pages_of(posts, level, layout) + [saved("/tag", tag.html(layout))]
  lead = posts[Int(tag.lead)]
  var expected = "/tag"
  if tag.counts_as(lead, level) {
    expected = lead.pages(tag.lead, level, layout).map(page => page.listed_as).join(" ") + " /tag"
  }

  expect samples.results(pages).has(expected)
}

test "a list of several posts is in no result with any of them, unless it counts as a copy" (
  posts: [Post; 4],
  level: Level,
  tag: TagPage,
  layout: Layout,
) {
  expect_apart_unless_copy(tag, posts, level, layout)
}

// Generated lists seldom have just their first post's headings.
test "a list with its first post's headings is a copy from 90% of the text" (
  posts: [Post; 4],
  drawn: TagPage,
  layout: Layout,
) {
  others = posts[Int(drawn.lead)].suggested
  tag = TagPage { ..drawn, others, name_level: none, lead_level: 2, others_level: 3 }
  expect_apart_unless_copy(tag, posts, 2, layout)
}

// Generated blogs seldom have one heading on most of their pages, as a site's template is.
test "a list of several posts stays apart, even if every post suggests one of them" {
  posts = [Post { suggested: [:oat], print_view: each(:missing, :with_teasers) }; 4]
  (lead, other) = each((Topic.rye, Topic.oat), (Topic.oat, Topic.rye))
  tag = TagPage {
    lead,
    lead_words: each(150, post_words),
    others: [other],
    name_level: each(none, 1),
    lead_level: each(1, 2, 3),
    others_level: each(1, 2, 3),
    names_lead: true,
  }

  expect_apart_unless_copy(tag, posts, 1, :plain)
}
