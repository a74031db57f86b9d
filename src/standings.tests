import ./samples { canonical, prose, reasons_for, refresh, results, rye_archive, rye_post, saved }

test "the address goes to the best standing, from the longest place that covers each page" {
  pages = ["/a", "/b/rye", "/c/old/rye"].map(link => saved(link, rye_post()))
  (ruled, winner): (List<Text>, Str) = each(
    (["original /"], "/a"),
    (["mirror /"], "/a"),
    (["mirror /b"], "/a"),
    (["mirror /a"], "/b/rye"),
    (["original /c"], "/c/old/rye"),
    (["mirror /a", "original /c"], "/c/old/rye"),
    (["original /", "mirror /a"], "/b/rye"),
    (["mirror /", "original /c/old"], "/c/old/rye"),
    (["original /c", "mirror /c/old"], "/a"),
    (["original /c/old/rye", "mirror /c/old", "original /c"], "/c/old/rye"),
  )
  expect samples.documents(pages, ruled).map(found => found.address) == [winner]
}

test "a ruling beats the claims, and the usual preferences break ties" {
  scraped = canonical("//scrape.example/1") + rye_post()
  pages = [
    saved("//scrape.example/1", scraped),
    saved("/print", scraped),
    saved("/sour-rye", scraped),
    saved("/sour-rye?p", scraped),
  ]
  ruling: Text = each("original /", "mirror //scrape.example")
  expect results(pages, [ruling]) == ["/sour-rye /print /sour-rye?p //scrape.example/1"]
  expect pages.map(page => reasons_for(page.listed_as, pages, [ruling]).join("; ")) == [
    "shares 100% of the text with /sour-rye",
    "names //scrape.example/1 as canonical, and shares 100% of the text",
    "was chosen over //scrape.example/1 by your rulings",
    "names //scrape.example/1 as canonical, and shares 100% of the text",
  ]
}

test "a notice or a list never gains the address, and doesn't stop another page" {
  html = each(refresh("/a"), rye_archive())
  pages = [saved("/a", rye_post()), saved("/may", html), saved("/the-rye", rye_post())]
  expect results(pages, ["original /may"]) == ["/a /may /the-rye"]
  expect results(pages, ["original /may", "mirror /a"]) == ["/the-rye /a /may"]
}

test "a loop of notices keeps its address" {
  pages = [saved("/a", refresh("/b")), saved("/b", refresh("/a"))]
  expect results(pages, ["mirror /a", "original /b"]) == ["/a /b"]
}

test "a page's later reasons stay with it when the address moves" {
  pages = [
    saved("/a", canonical("/b") + rye_post()),
    saved("/b", canonical("/a") + rye_post()),
    saved("/c", canonical("/gone") + rye_post()),
    saved("/d", canonical("/a") + prose("oat")),
  ]
  expect reasons_for("/a", pages, ["original /b"])
    == ["shares 100% of the text with /b", "the claims form a loop, which was broken here"]
  expect reasons_for("/b", pages, ["original /b"]) == ["was chosen over /a by your rulings"]
  expect reasons_for("/c", pages, ["original /c"])[1..] == reasons_for("/c", pages)[1..]
  expect reasons_for("/d", pages, ["original /c"]) == reasons_for("/d", pages)
}
