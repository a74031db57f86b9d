import ./crawl { SavedPage }
import ./samples { canonical, prose, reasons_for, results, saved }

const title = "<title>Rye - Crumb</title>"

fn teaser(tag: Str, topic: Str) -> Text { "<{tag}>{topic}</{tag}>{prose(topic, 14)}" }

// These have 30 words.
fn two_teasers(tag: Str) -> Text { teaser(tag, "oat") + teaser(tag, "malt") }

fn other_posts() -> List<SavedPage> {
  ["oat", "malt"].map(topic => saved("/{topic}", "<h1>{topic}</h1>{prose(topic)}"))
}

fn is_roundup(html: Str, others: List<SavedPage> = []) -> Bool {
  reasons_for("/", other_posts() + others + [saved("/", html)])
    .any(reason => reason.starts_with("kept apart from the posts"))
}

test "a post needs 70% of the words before its first teaser" {
  expect not is_roundup("{title}<h1>Rye</h1>{prose("rye", 69)}{two_teasers("h2")}")
  expect is_roundup("{title}<h1>Rye</h1>{prose("rye", 68)}{two_teasers("h2")}")
  expect is_roundup("{title}{teaser("h2", "oat")}<h1>Rye</h1>{prose("rye")}{teaser("h2", "malt")}")
}

test "a post's title has to repeat its headline" {
  rest = prose("rye") + two_teasers("h2")
  expect is_roundup("<title>Crumb</title><h1>Rye</h1>{rest}")
  expect not is_roundup("{title}<h1>Rye (print view)</h1>{rest}")
}

test "every teaser has to be less prominent than the headline, and other headings needn't be" {
  post = "{title}<h2>Rye</h2>{prose("rye")}"
  expect is_roundup(post + teaser("h3", "oat") + teaser(each("h1", "h2"), "malt"))
  expect not is_roundup("{post}<h1>You may also like</h1>{two_teasers("h3")}")
}

test "another post's headline counts even without its text" {
  post = "{title}<h1>Rye</h1><h2>Corn</h2>{prose("rye")}{two_teasers("h2")}"
  expect not is_roundup(post)
  expect is_roundup(post, [saved("/corn", "<h1>Corn</h1>{prose("corn")}")])
}

test "equally prominent articles are still several posts" {
  post = "{title}<article><h1>Rye</h1>{prose("rye")}</article>"
  expect not is_roundup("{post}<article>{two_teasers("h2")}</article>")
  expect is_roundup("{post}<article><h1>Corn</h1>{two_teasers("h2")}</article>")
}

test "a list that gives its posts no headings has no teasers" {
  expect is_roundup("<title>Bread</title><h1>Bread</h1>{prose("oat")}{prose("malt")}")
}

test "the name of the site or of a tag isn't another post's headline" {
  rye = "<h2>Rye</h2>{prose("rye")}"
  home = saved("/home", "<title>Crumb</title><h1>Crumb</h1>{each(rye, "")}{two_teasers("h2")}")
  tag = saved("/tag", "<h1>Bread</h1>{two_teasers("h2")}")
  post = "<title>Rye</title><h1>Crumb</h1><h2>Rye</h2><h4>Bread</h4>{prose("rye")}"
  expect not is_roundup(post + two_teasers("h3"), [home, tag])
}

test "a tag page stays apart from a post that begins with the tag's name" {
  rye = saved("/rye", "{title}<h1>Rye</h1><h3>Bread</h3>{prose("rye")}")
  tag = "<title>Bread</title><h1>Bread</h1><h2>Rye</h2>{prose("rye")}{two_teasers("h2")}"
  expect is_roundup(tag, [rye])
}

test "a tag page stays apart from a post with the tag's name" {
  rye = saved("/rye", "{title}<h1>Rye</h1>{prose("rye")}")
  expect is_roundup("{title}<h1>Rye</h1><h2>Rye</h2>{prose("rye")}{two_teasers("h2")}", [rye])
}

test "a post may repeat its headline, or share it with the posts that it suggests" {
  post = "{title}<h1>Rye</h1>{prose("rye", 50)}<h2>Rye</h2>{prose("recipe", 50)}"
  expect not is_roundup(post + two_teasers("h2"), [saved("/print", post)])

  // Without one more post, the headline is on most pages, and is dropped as the site's template.
  more: List<SavedPage> = each([], [saved("/corn", prose("corn"))])
  earlier = ["a", "b"].map(week => saved("/{week}", "{title}<h1>Rye</h1>{prose(week)}"))
  suggested = "<h2>Rye</h2>{prose("a", 14)}<h2>Rye</h2>{prose("b", 14)}"
  expect not is_roundup("{title}<h1>Rye</h1>{prose("rye")}{suggested}", earlier + more)
}

test "teasers still count as text" {
  post = "{title}<h1>Rye</h1>{prose("rye")}"
  pages = other_posts() + [saved("/rye", post + two_teasers("h2"))]
  expect results(pages + [saved("/copy", post)]) == ["/copy", "/malt", "/oat", "/rye"]
  expect reasons_for("/copy", pages + [saved("/copy", canonical("/rye") + post)])
    == ["names /rye as canonical, and shares 76% of the text"]
}

test "a list quotes both a post and one that the post suggests" {
  pages = other_posts() + [
    saved("/rye", "{title}<h1>Rye</h1>{prose("rye")}{two_teasers("h2")}"),
    saved("/tag", "<h1>Bread</h1><h2>Rye</h2>{prose("rye")}{teaser("h2", "oat")}"),
  ]
  expect reasons_for("/tag", pages)
    == ["the only copy", "kept apart from the posts that it quotes: /oat, /rye"]
}

test "a teaser that's on most of a site's pages is judged as any other is" {
  pages = ["rye", "corn", "spelt"].map(topic => {
    saved("/{topic}", "<title>{topic}</title><h1>{topic}</h1>{prose(topic)}{teaser("h2", "oat")}")
  })

  (top, expected) = each(
    ("<title>Rye</title><h1>rye</h1>", "/rye /rye/1"),
    ("<title>Bread</title><h1>rye</h1>", "/rye /rye/1"),
    ("<title>Bread</title><h2>rye</h2>", "/rye"),
  )
  copied = saved("/rye/1", top + prose("rye") + teaser("h2", "oat"))
  expect results(
    other_posts() + pages + [copied, saved("/barley", prose("x") + teaser("h2", "oat"))]
  ).has(expected)
}

// It has 102 words, and so 100 phrases.
fn rye_with_teasers() -> SavedPage {
  saved("/rye", "{title}<h1>Rye</h1>{prose("rye", 71)}{two_teasers("h3")}")
}

test "a retitled copy needs 90% of the text of the post itself" {
  copies =
    [11, 12].map(more => "<h1>Rye</h1>{prose("rye", 71)}{two_teasers("h3")}{prose("x", more)}")
  expect not is_roundup(copies[0], [rye_with_teasers()])
  expect is_roundup(copies[1], [rye_with_teasers(), saved("//a.example/", copies[0])])
}

test "a retitled copy needs the post's headings, in the same order and prominence" {
  (headline, teasers) = each(
    ("<h2>Rye</h2>", two_teasers("h3")),
    ("<h1>Rye</h1>", two_teasers("h2")),
    ("<h1>Bread</h1>", two_teasers("h3")),
    ("<h1>Bread</h1><h1>Rye</h1>", two_teasers("h3")),
    ("<h1>Rye</h1>", teaser("h3", "malt") + teaser("h3", "oat")),
  )
  expect is_roundup(headline + prose("rye", 71) + teasers, [rye_with_teasers()])
}
