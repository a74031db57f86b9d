import ./crumb { as_entry, at, dark_rye, porridge, spelt_loaf }
import ./samples {
  canonical, outline, prose, reasons_for, refresh, results, rye_archive, rye_post, saved,
}

test "the address goes to the best standing, from the longest place that covers each page" {
  pages = ["/a", "/b/rye", "/c/old/rye"].map(link => saved(link, rye_post()))
  (ruled, winner): (List<Text>, Str) = each(
    (["original /"], "/a"),
    (["mirror /"], "/a"),
    (["mirror /b"], "/a"),
    (["mirror /a"], "/b/rye"),
    (["original /c"], "/c/old/rye"),
    (["mirror /a", "original /c"], "/c/old/rye"),
    (["original /", "mirror /a"], "/b/rye"),
    (["mirror /", "original /c/old"], "/c/old/rye"),
    (["original /c", "mirror /c/old"], "/a"),
    (["original /c/old/rye", "mirror /c/old", "original /c"], "/c/old/rye"),
  )
  expect samples.documents(pages, ruled).map(found => found.address) == [winner]
}

test "a ruling beats the claims, and the usual preferences break ties" {
  scraped = canonical("//scrape.example/1") + rye_post()
  pages = [
    saved("//scrape.example/1", scraped),
    saved("/print", scraped),
    saved("/sour-rye", scraped),
    saved("/sour-rye?p", scraped),
  ]
  ruling: Text = each("original /", "mirror //scrape.example")
  expect results(pages, [ruling]) == ["/sour-rye /print /sour-rye?p //scrape.example/1"]
  expect pages.map(page => reasons_for(page.listed_as, pages, [ruling]).join("; ")) == [
    "shares 100% of the text with /sour-rye",
    "names //scrape.example/1 as canonical, and shares 100% of the text",
    "was chosen over //scrape.example/1 by your rulings",
    "names //scrape.example/1 as canonical, and shares 100% of the text",
  ]
}

test "a notice or a list never gains the address, and doesn't stop another page" {
  html = each(refresh("/a"), rye_archive())
  pages = [saved("/a", rye_post()), saved("/may", html), saved("/the-rye", rye_post())]
  expect results(pages, ["original /may"]) == ["/a /may /the-rye"]
  expect results(pages, ["original /may", "mirror /a"]) == ["/the-rye /a /may"]
}

test "a loop of notices keeps its address" {
  pages = [saved("/a", refresh("/b")), saved("/b", refresh("/a"))]
  expect results(pages, ["mirror /a", "original /b"]) == ["/a /b"]
}

test "a page's later reasons stay with it when the address moves" {
  pages = [
    saved("/a", canonical("/b") + rye_post()),
    saved("/b", canonical("/a") + rye_post()),
    saved("/c", canonical("/gone") + rye_post()),
    saved("/d", canonical("/a") + prose("oat")),
  ]
  expect reasons_for("/a", pages, ["original /b"])
    == ["shares 100% of the text with /b", "the claims form a loop, which was broken here"]
  expect reasons_for("/b", pages, ["original /b"]) == ["was chosen over /a by your rulings"]
  expect reasons_for("/c", pages, ["original /c"])[1..] == reasons_for("/c", pages)[1..]
  expect reasons_for("/d", pages, ["original /c"]) == reasons_for("/d", pages)
}

test "an original takes its address back from a scraper, and a tag page names it" {
  pages = [
    at("/rye", dark_rye),
    at("/rye/print", dark_rye),
    at("/oats", porridge),
    at("/tag/grain", "<title>Grain</title><h1>Grain</h1>{as_entry(dark_rye)}{as_entry(porridge)}"),
    saved("https://scrape.example/1", canonical("/1") + dark_rye),
    saved("https://scrape.example/2", canonical("/2") + spelt_loaf),
  ]
  expect outline(pages, ["original https://crumb.example/"]) == [
    "https://crumb.example/oats",
    "  - the only copy",
    "https://crumb.example/rye",
    "  - was chosen over https://scrape.example/1 by your rulings",
    "  alias https://crumb.example/rye/print",
    "    - shares 100% of the text with https://scrape.example/1",
    "  alias https://scrape.example/1",
    "    - shares 100% of the text with https://crumb.example/rye",
    "https://crumb.example/tag/grain",
    "  - the only copy",
    "  - kept apart from the posts that it quotes: https://crumb.example/oats, https://crumb.example/rye",
    "https://scrape.example/2",
    "  - the only copy",
  ]
}

test "one member's pages are originals on a host of mirrors" {
  pages = [
    saved("http://pages.example/~ann/rye", dark_rye),
    saved("https://a-long-named-kitchen.example/rye", dark_rye),
    saved("https://pages.example/~anna/oats", porridge),
    saved("https://a-long-named-kitchen.example/oats", porridge),
    saved("https://pages.example/~bob/spelt", spelt_loaf),
    saved("https://pages.example/~bob/spelt?p=1", spelt_loaf),
  ]
  ruled: List<Text> = ["original\tHTTPS://Pages.Example/%7Eann/", "mirror   https://pages.example"]
  expect outline(pages, ruled) == [
    "http://pages.example/~ann/rye",
    "  - was chosen over https://a-long-named-kitchen.example/rye by your rulings",
    "  alias https://a-long-named-kitchen.example/rye",
    "    - shares 100% of the text with http://pages.example/~ann/rye",
    "https://a-long-named-kitchen.example/oats",
    "  - was chosen over https://pages.example/~anna/oats by your rulings",
    "  alias https://pages.example/~anna/oats",
    "    - shares 100% of the text with https://a-long-named-kitchen.example/oats",
    "https://pages.example/~bob/spelt",
    "  - has no query",
    "  alias https://pages.example/~bob/spelt?p=1",
    "    - shares 100% of the text with https://pages.example/~bob/spelt",
  ]
}

test "an original wins against its own claim, but its archive and its notice don't" {
  pages = [
    at("/2024/rye", canonical("https://planet.example/rye") + dark_rye),
    at("/2024/", "<title>Archive</title>{as_entry(dark_rye)}"),
    saved("https://planet.example/rye", dark_rye),
    at("/oats", "{refresh("https://planet.example/oats")}<p>Moved."),
    saved("https://planet.example/oats", porridge),
  ]
  expect outline(pages, ["original https://crumb.example", "mirror https://planet.example"]) == [
    "https://crumb.example/2024/rye",
    "  - was chosen over https://planet.example/rye by your rulings",
    "  alias https://crumb.example/2024/",
    "    - shares 100% of the text with https://planet.example/rye",
    "  alias https://planet.example/rye",
    "    - shares 100% of the text with https://crumb.example/2024/rye",
    "https://planet.example/oats",
    "  - each of its aliases names an address other than its own",
    "  alias https://crumb.example/oats",
    "    - redirects to https://planet.example/oats, and has no text of its own",
  ]
}
