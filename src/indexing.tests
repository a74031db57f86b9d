import ./crumb { as_entry, at, dark_rye, porridge }
import ./samples {
  canonical, outline, prose, reasons_for, refresh, results, robots, rye_archive, rye_post, saved,
}

fn noindex(html: Str) -> Text { robots("noindex") + html }

test "the usual preferences choose among the copies that allow indexing" {
  pages = [
    saved("/a", noindex(rye_post())),
    saved("/b", noindex(rye_post())),
    saved("/c", canonical("/a") + rye_post()),
    saved("/d?p", rye_post()),
    saved("/print", rye_post()),
    saved("/sour-rye", rye_post()),
  ]
  expect results(pages) == ["/sour-rye /a /b /c /d?p /print"]
}

test "the copy's standing is no worse than that of the page that the rulings chose" {
  pages = [saved("/a", noindex(rye_post())), saved("/bb", rye_post()), saved("/ccc", rye_post())]
  (ruled, winner): (List<Text>, Str) = each(
    (["original /"], "/bb"),
    (["mirror /"], "/bb"),
    (["mirror /bb"], "/ccc"),
    (["mirror /bb", "mirror /ccc"], "/a"),
    (["original /a"], "/a"),
    (["original /a", "original /ccc"], "/ccc"),
    (["copy /bb /a", "copy /ccc /bb"], "/bb"),
  )
  expect samples.documents(pages, ruled).map(found => found.address) == [winner]
}

test "a ruling may give the address to a page that says noindex" {
  pages = [saved("/a", rye_post()), saved("/bb", noindex(rye_post()))]
  expect reasons_for("/bb", pages, ["original /bb"])
    == ["was chosen over /a by your rulings", "asks not to be indexed"]
}

test "an address may move twice, and the note of a loop stays where it was" {
  pages = [
    saved("/a", canonical("/b/1") + rye_post()),
    saved("/b/1", canonical("/b/2") + noindex(rye_post())),
    saved("/b/2", canonical("/a") + rye_post()),
  ]
  expect pages.map(page => reasons_for(page.listed_as, pages, ["original /b"]).join("; ")) == [
    "shares 100% of the text with /b/1; the claims form a loop, which was broken here",
    "shares 100% of the text with /b/2",
    "was chosen over /b/1, which asks not to be indexed",
  ]
}

test "both pages keep their later reasons" {
  pages = [
    saved("/a", canonical("/b") + noindex(rye_post())),
    saved("/b", canonical("/a") + noindex(rye_post())),
    saved("/c", canonical("/gone") + rye_post() + prose("more", 10)),
  ]
  expect reasons_for("/a", pages)
    == ["shares 90% of the text with /c", "the claims form a loop, which was broken here"]
  expect reasons_for("/c", pages) == [
    "was chosen over /a, which asks not to be indexed",
    "its canonical link was not followed: https://blog.example/gone is not in the crawl",
  ]
}

test "a notice or a list doesn't gain a post's address, and doesn't stop another page" {
  pages = [saved("/a", noindex(rye_post())), saved("/may", each(refresh("/a"), rye_archive()))]
  ruled: List<Text> = each([], ["original /may"])
  expect results(pages, ruled) == ["/a /may"]
  expect reasons_for("/a", pages, ruled)[1] == "asks not to be indexed"
  expect results(pages + [saved("/print", canonical("/a") + rye_post())], ruled)
    == ["/print /a /may"]
}

test "a post that says noindex keeps its address from an archive that's ruled an original" {
  pages = [
    at("/2024/rye", noindex(dark_rye)),
    at("/may", "<title>May</title><h1>May</h1>{as_entry(dark_rye)}"),
  ]
  expect outline(pages, ["original https://crumb.example/may"]) == [
    "https://crumb.example/2024/rye",
    "  - is the post's own page, and not a list that shows it",
    "  - asks not to be indexed",
    "  alias https://crumb.example/may",
    "    - shares 98% of the text with https://crumb.example/2024/rye",
  ]
}

test "a post takes its address back from a list that it names" {
  pages = [saved("/may", noindex(rye_archive())), saved("/rye", canonical("/may") + rye_post())]
  expect results(pages) == ["/rye /may"]
}

test "a loop of notices keeps its address" {
  pages = [saved("/a", noindex(refresh("/b"))), saved("/b", refresh("/a"))]
  expect results(pages) == ["/a /b"]
}

test "a list gains the address if every copy's claims lead there" {
  pages = [
    saved("/may", canonical("/rye") + rye_archive()),
    saved("/print", canonical("/rye") + noindex(rye_post())),
    saved("/rye", canonical("/may") + noindex(rye_post())),
  ]
  expect results(pages) == ["/may /print /rye"]
  expect reasons_for("/may", pages) == ["was chosen over /rye, which asks not to be indexed"]
}

test "a mirror's claim on a list doesn't give it the post's address" {
  pages = [
    saved("/may", canonical("/may") + rye_archive()),
    saved("/rye", noindex(rye_post())),
    saved("//mirror.example/", canonical("//blog.example/may") + rye_post()),
  ]
  expect results(pages) == ["//mirror.example/ /may /rye"]
}

test "nor does a post's claim on another list" {
  pages = [
    saved("/2024", rye_archive()),
    saved("/may", noindex(rye_archive())),
    saved("/rye", canonical("/may") + noindex(rye_post())),
  ]
  expect results(pages) == ["/may /2024 /rye"]
}

test "one list stands in for another, if the post is a result of its own" {
  pages = [
    saved("/2024", rye_archive()),
    saved("/may", noindex(rye_archive())),
    saved("/rye", rye_post() + prose("more", 33)),
  ]
  expect results(pages) == ["/2024 /may", "/rye"]
}

test "a print view that names itself and says noindex gives way to its post" {
  print_view = canonical("/rye/print") + robots("noindex, follow") + dark_rye
  expect outline([at("/rye", dark_rye), at("/rye/print", print_view)]) == [
    "https://crumb.example/rye",
    "  - was chosen over https://crumb.example/rye/print, which asks not to be indexed",
    "  alias https://crumb.example/rye/print",
    "    - shares 100% of the text with https://crumb.example/rye",
  ]
}

test "a staging copy gives way to a page that names it, and a tag page names the winner" {
  tags = robots("nofollow") + `<META NAME="Robots" CONTENT="noarchive , NONE ">`
  pages = [
    saved("https://staging.example/rye", tags + dark_rye),
    at("/rye", canonical("https://staging.example/rye") + dark_rye),
    at("/rye?from=feed", canonical("https://staging.example/rye") + dark_rye),
    at("/oats", porridge),
    at("/tag/grain", "<title>Grain</title><h1>Grain</h1>{as_entry(dark_rye)}{as_entry(porridge)}"),
  ]
  expect outline(pages) == [
    "https://crumb.example/oats",
    "  - the only copy",
    "https://crumb.example/rye",
    "  - was chosen over https://staging.example/rye, which asks not to be indexed",
    "  alias https://crumb.example/rye?from=feed",
    "    - names https://staging.example/rye as canonical, and shares 100% of the text",
    "  alias https://staging.example/rye",
    "    - shares 100% of the text with https://crumb.example/rye",
    "https://crumb.example/tag/grain",
    "  - the only copy",
    "  - kept apart from the posts that it quotes: https://crumb.example/oats, https://crumb.example/rye",
  ]
}

test "a result stays under noindex if only a notice allows indexing" {
  pages = [
    at("/rye", robots("noindex") + dark_rye),
    at("/rye/print", robots("noindex") + dark_rye),
    at("/old", "{refresh("/rye")}<p>This page has moved.</p>"),
    at("/oats", robots("noindex") + canonical("/rye") + porridge),
  ]
  expect outline(pages) == [
    "https://crumb.example/oats",
    "  - the only copy",
    "  - asks not to be indexed",
    "  - its canonical link was not followed: it shares only 0% of the text with https://crumb.example/rye",
    "https://crumb.example/rye",
    "  - looks least like a print view, a tag page or a mirror",
    "  - asks not to be indexed",
    "  alias https://crumb.example/old",
    "    - redirects to https://crumb.example/rye, and has no text of its own",
    "  alias https://crumb.example/rye/print",
    "    - shares 100% of the text with https://crumb.example/rye",
  ]
}

test "other robots tags change nothing, and nor does noindex on an alias" {
  tags = "<meta name=googlebot content=noindex>"
    + robots("nofollow, noimageindex, max-image-preview: none")
    + "<noscript>{robots("noindex")}</noscript>"
  pages = [
    at("/rye", tags + dark_rye),
    at("/rye/print", dark_rye),
    at("/rye?from=feed", robots("noindex") + dark_rye),
  ]
  expect outline(pages) == [
    "https://crumb.example/rye",
    "  - has no query",
    "  alias https://crumb.example/rye/print",
    "    - shares 100% of the text with https://crumb.example/rye",
    "  alias https://crumb.example/rye?from=feed",
    "    - shares 100% of the text with https://crumb.example/rye",
  ]
}

test "an original that says noindex gives way to another original, and not to a scraper" {
  pages = [
    at("/rye", dark_rye),
    at("/rye/print", canonical("/rye/print") + robots("noindex") + dark_rye),
    saved("https://scrape.example/1", canonical("/1") + dark_rye),
    at("/oats", robots("noindex") + porridge),
    saved("https://scrape.example/articles/2", porridge),
  ]
  expect outline(pages, ["original https://crumb.example/"]) == [
    "https://crumb.example/oats",
    "  - has the shortest address of the best copies",
    "  - asks not to be indexed",
    "  alias https://scrape.example/articles/2",
    "    - shares 100% of the text with https://crumb.example/oats",
    "https://crumb.example/rye",
    "  - was chosen over https://crumb.example/rye/print, which asks not to be indexed",
    "  alias https://crumb.example/rye/print",
    "    - shares 100% of the text with https://crumb.example/rye",
    "  alias https://scrape.example/1",
    "    - shares 100% of the text with https://crumb.example/rye/print",
  ]
}

test "both reasons about indexing have the code noindex" {
  pages = [
    at("/rye", robots("noindex") + dark_rye),
    at("/rye/print", dark_rye),
    at("/oats", robots("none") + porridge),
  ]
  expect samples.documents(pages).map(found => found.json_line()) == [
    `{"address":"https://crumb.example/oats","reasons":[{"code":"only_copy",`
      + `"message":"the only copy"},{"code":"noindex","message":"asks not to be indexed"}],`
      + `"aliases":[]}`
      + "\n",
    `{"address":"https://crumb.example/rye/print","reasons":[{"code":"noindex",`
      + `"message":"was chosen over https://crumb.example/rye, which asks not to be indexed"}],`
      + `"aliases":[{"address":"https://crumb.example/rye","reasons":[{"code":"same_text",`
      + `"message":"shares 100% of the text with https://crumb.example/rye/print"}]}]}`
      + "\n",
  ]
}
