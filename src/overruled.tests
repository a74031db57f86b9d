// Whole reports on a small baking blog, where a ruling or noindex overrules the usual choice.
import ./crumb { at, dark_rye }
import ./samples { canonical, outline, refresh, robots, saved }

const porridge = """
  <title>Porridge</title><h1>Porridge</h1><p>Toast a cup of rolled oats in a dry pan until they
  smell of biscuits. Pour on three cups of milk, drop in a pinch of salt, and stir slowly with a
  wooden stick while it thickens. Take the pot off the heat after eight minutes, let it stand under
  a lid, and serve with cold cream and dark sugar.</p>
  """

const spelt_loaf = """
  <title>Spelt</title><h1>Spelt</h1><p>Spelt dough tears easily, so fold it gently and give it less
  time than wheat would need. Use a little honey, keep the water cool, and shape a tight round as
  soon as bubbles appear. A heavy iron pot holds in the steam and stops the loaf from spreading
  flat. Lift the cover halfway through to brown its crust.</p>
  """

fn release(version: Int) -> Text {
  """
    <title>Version {version} is out</title><header><h1>Version {version} is out</h1></header><p>A
    new version of the starter diary is ready to download from the usual place. Before you upgrade,
    close the program and make a copy of your feeding records. Unpack the archive over the old
    folder, start it again, and check that every jar is still listed. If anything looks wrong, write
    to the mailing list and attach the log.</p>
    """
}

fn as_entry(post: Str) -> Text {
  body = post.cut_text("</title>").1 else panic("a post has a title")
  body.replace("h1>", "h2>")
}

test "an original takes its address back from a scraper, and a tag page names it" {
  pages = [
    at("/rye", dark_rye),
    at("/rye/print", dark_rye),
    at("/oats", porridge),
    at("/tag/grain", "<title>Grain</title><h1>Grain</h1>{as_entry(dark_rye)}{as_entry(porridge)}"),
    saved("https://scrape.example/1", canonical("/1") + dark_rye),
    saved("https://scrape.example/2", canonical("/2") + spelt_loaf),
  ]
  expect outline(pages, ["original https://crumb.example/"]) == [
    "https://crumb.example/oats",
    "  - the only copy",
    "https://crumb.example/rye",
    "  - was chosen over https://scrape.example/1 by your rulings",
    "  alias https://crumb.example/rye/print",
    "    - shares 100% of the text with https://scrape.example/1",
    "  alias https://scrape.example/1",
    "    - shares 100% of the text with https://crumb.example/rye",
    "https://crumb.example/tag/grain",
    "  - the only copy",
    "  - kept apart from the posts that it quotes: https://crumb.example/oats, https://crumb.example/rye",
    "https://scrape.example/2",
    "  - the only copy",
  ]
}

test "one member's pages are originals on a host of mirrors" {
  pages = [
    saved("http://pages.example/~ann/rye", dark_rye),
    saved("https://a-long-named-kitchen.example/rye", dark_rye),
    saved("https://pages.example/~anna/oats", porridge),
    saved("https://a-long-named-kitchen.example/oats", porridge),
    saved("https://pages.example/~bob/spelt", spelt_loaf),
    saved("https://pages.example/~bob/spelt?p=1", spelt_loaf),
  ]
  ruled: List<Text> = ["original\tHTTPS://Pages.Example/%7Eann/", "mirror   https://pages.example"]
  expect outline(pages, ruled) == [
    "http://pages.example/~ann/rye",
    "  - was chosen over https://a-long-named-kitchen.example/rye by your rulings",
    "  alias https://a-long-named-kitchen.example/rye",
    "    - shares 100% of the text with http://pages.example/~ann/rye",
    "https://a-long-named-kitchen.example/oats",
    "  - was chosen over https://pages.example/~anna/oats by your rulings",
    "  alias https://pages.example/~anna/oats",
    "    - shares 100% of the text with https://a-long-named-kitchen.example/oats",
    "https://pages.example/~bob/spelt",
    "  - has no query",
    "  alias https://pages.example/~bob/spelt?p=1",
    "    - shares 100% of the text with https://pages.example/~bob/spelt",
  ]
}

test "an original wins against its own claim, but its archive and its notice don't" {
  pages = [
    at("/2024/rye", canonical("https://planet.example/rye") + dark_rye),
    at("/2024/", "<title>Archive</title>{as_entry(dark_rye)}"),
    saved("https://planet.example/rye", dark_rye),
    at("/oats", "{refresh("https://planet.example/oats")}<p>Moved."),
    saved("https://planet.example/oats", porridge),
  ]
  expect outline(pages, ["original https://crumb.example", "mirror https://planet.example"]) == [
    "https://crumb.example/2024/rye",
    "  - was chosen over https://planet.example/rye by your rulings",
    "  alias https://crumb.example/2024/",
    "    - shares 100% of the text with https://planet.example/rye",
    "  alias https://planet.example/rye",
    "    - shares 100% of the text with https://crumb.example/2024/rye",
    "https://planet.example/oats",
    "  - each of its aliases names an address other than its own",
    "  alias https://crumb.example/oats",
    "    - redirects to https://planet.example/oats, and has no text of its own",
  ]
}

test "a print view that names itself is ruled a copy of its post" {
  footer = "<p>Printed from the Crumb kitchen notebook for private use only. Please think of the"
    + " trees before you print another sheet.</p>"
  pages = [at("/rye", dark_rye), at("/rye/print", canonical("/rye/print") + dark_rye + footer)]
  ruling: Text = "copy https://crumb.example/rye/print https://crumb.example/rye"
  expect samples.documents(pages, [ruling]).map(found => found.json_line()) == [
    `{"address":"https://crumb.example/rye","reasons":[{"code":"preferred",`
      + `"message":"each of its aliases names an address other than its own"}],`
      + `"aliases":[{"address":"https://crumb.example/rye/print","reasons":[{"code":"ruling",`
      + `"message":"is a copy of https://crumb.example/rye by your rulings,`
      + ` and shares 75% of the text"}]}]}`
      + "\n",
  ]
}

test "a copy ruling merges neither translations nor different text, and may form a loop" {
  pages = [
    at("/gb/rye", "<html lang=en-GB>{dark_rye}"),
    at("/us/rye", "<html lang=en-US>{dark_rye}"),
    at("/oats", porridge),
    at("/spelt", spelt_loaf),
    at("/spelt.html", spelt_loaf),
  ]
  ruled: List<Text> = [
    "copy https://crumb.example/us/rye https://crumb.example/gb/rye",
    "copy https://crumb.example/oats https://crumb.example/gb/rye",
    "copy https://crumb.example/spelt https://crumb.example/spelt.html",
    "copy https://crumb.example/spelt.html https://crumb.example/spelt",
  ]
  expect outline(pages, ruled) == [
    "https://crumb.example/gb/rye",
    "  - the only copy",
    "https://crumb.example/oats",
    "  - the only copy",
    "  - your ruling was not followed: it shares only 0% of the text with https://crumb.example/gb/rye",
    "https://crumb.example/spelt",
    "  - has the shortest address of the best copies",
    "  - the claims form a loop, which was broken here",
    "  alias https://crumb.example/spelt.html",
    "    - is a copy of https://crumb.example/spelt by your rulings, and shares 100% of the text",
    "https://crumb.example/us/rye",
    "  - the only copy",
    "  - your ruling was not followed: https://crumb.example/gb/rye is declared to be in another language",
  ]
}

test "form letters are ruled apart, and a print view stays with its own" {
  pages = [
    at("/v1", release(1)),
    at("/v2", canonical("/v1") + release(2)),
    at("/v2/print", canonical("/v2") + release(2)),
    at("/v3", release(3)),
  ]
  ruling: Text = "apart https://crumb.example/v3 https://crumb.example/v1 https://crumb.example/v2"
  expect outline(pages, [ruling]) == [
    "https://crumb.example/v1",
    "  - the only copy",
    "  - kept apart by your rulings from: https://crumb.example/v2, https://crumb.example/v3",
    "https://crumb.example/v2",
    "  - each of its aliases names an address other than its own",
    "  - its canonical link was not followed: your rulings keep it apart from https://crumb.example/v1",
    "  - kept apart by your rulings from: https://crumb.example/v1, https://crumb.example/v3",
    "  alias https://crumb.example/v2/print",
    "    - names https://crumb.example/v2 as canonical, and shares 100% of the text",
    "https://crumb.example/v3",
    "  - the only copy",
    "  - kept apart by your rulings from: https://crumb.example/v1, https://crumb.example/v2",
  ]
}

test "the rest of the rulings hold when some are stale" {
  pages = [at("/v1", release(1)), at("/v2", release(2))]
  ruled: List<Text> = [
    "mirror https://gone.example/",
    "copy https://crumb.example/v1 https://crumb.example/v0",
    "apart https://crumb.example/v0 https://crumb.example/v1 https://crumb.example/v2",
    "apart https://crumb.example/v2 https://crumb.example/v1",
  ]
  expect samples.report_on(pages, ruled).stale.map(stale => stale.line_number) == [1, 2, 3]
  expect outline(pages, ruled) == [
    "https://crumb.example/v1",
    "  - the only copy",
    "  - kept apart by your rulings from: https://crumb.example/v2",
    "https://crumb.example/v2",
    "  - the only copy",
    "  - kept apart by your rulings from: https://crumb.example/v1",
  ]
}

test "a print view that names itself and says noindex gives way to its post" {
  print_view = canonical("/rye/print") + robots("noindex, follow") + dark_rye
  expect outline([at("/rye", dark_rye), at("/rye/print", print_view)]) == [
    "https://crumb.example/rye",
    "  - was chosen over https://crumb.example/rye/print, which asks not to be indexed",
    "  alias https://crumb.example/rye/print",
    "    - shares 100% of the text with https://crumb.example/rye",
  ]
}

test "a staging copy gives way to a page that names it, and a tag page names the winner" {
  tags = robots("nofollow") + `<META NAME="Robots" CONTENT="noarchive , NONE ">`
  pages = [
    saved("https://staging.example/rye", tags + dark_rye),
    at("/rye", canonical("https://staging.example/rye") + dark_rye),
    at("/rye?from=feed", canonical("https://staging.example/rye") + dark_rye),
    at("/oats", porridge),
    at("/tag/grain", "<title>Grain</title><h1>Grain</h1>{as_entry(dark_rye)}{as_entry(porridge)}"),
  ]
  expect outline(pages) == [
    "https://crumb.example/oats",
    "  - the only copy",
    "https://crumb.example/rye",
    "  - was chosen over https://staging.example/rye, which asks not to be indexed",
    "  alias https://crumb.example/rye?from=feed",
    "    - names https://staging.example/rye as canonical, and shares 100% of the text",
    "  alias https://staging.example/rye",
    "    - shares 100% of the text with https://crumb.example/rye",
    "https://crumb.example/tag/grain",
    "  - the only copy",
    "  - kept apart from the posts that it quotes: https://crumb.example/oats, https://crumb.example/rye",
  ]
}

test "a result stays under noindex if only a notice allows indexing" {
  pages = [
    at("/rye", robots("noindex") + dark_rye),
    at("/rye/print", robots("noindex") + dark_rye),
    at("/old", "{refresh("/rye")}<p>This page has moved.</p>"),
    at("/oats", robots("noindex") + canonical("/rye") + porridge),
  ]
  expect outline(pages) == [
    "https://crumb.example/oats",
    "  - the only copy",
    "  - asks not to be indexed",
    "  - its canonical link was not followed: it shares only 0% of the text with https://crumb.example/rye",
    "https://crumb.example/rye",
    "  - looks least like a print view, a tag page or a mirror",
    "  - asks not to be indexed",
    "  alias https://crumb.example/old",
    "    - redirects to https://crumb.example/rye, and has no text of its own",
    "  alias https://crumb.example/rye/print",
    "    - shares 100% of the text with https://crumb.example/rye",
  ]
}

test "other robots tags change nothing, and nor does noindex on an alias" {
  tags = "<meta name=googlebot content=noindex>"
    + robots("nofollow, noimageindex, max-image-preview: none")
    + "<noscript>{robots("noindex")}</noscript>"
  pages = [
    at("/rye", tags + dark_rye),
    at("/rye/print", dark_rye),
    at("/rye?from=feed", robots("noindex") + dark_rye),
  ]
  expect outline(pages) == [
    "https://crumb.example/rye",
    "  - has no query",
    "  alias https://crumb.example/rye/print",
    "    - shares 100% of the text with https://crumb.example/rye",
    "  alias https://crumb.example/rye?from=feed",
    "    - shares 100% of the text with https://crumb.example/rye",
  ]
}

test "an original that says noindex gives way to another original, and not to a scraper" {
  pages = [
    at("/rye", dark_rye),
    at("/rye/print", canonical("/rye/print") + robots("noindex") + dark_rye),
    saved("https://scrape.example/1", canonical("/1") + dark_rye),
    at("/oats", robots("noindex") + porridge),
    saved("https://scrape.example/articles/2", porridge),
  ]
  expect outline(pages, ["original https://crumb.example/"]) == [
    "https://crumb.example/oats",
    "  - has the shortest address of the best copies",
    "  - asks not to be indexed",
    "  alias https://scrape.example/articles/2",
    "    - shares 100% of the text with https://crumb.example/oats",
    "https://crumb.example/rye",
    "  - was chosen over https://crumb.example/rye/print, which asks not to be indexed",
    "  alias https://crumb.example/rye/print",
    "    - shares 100% of the text with https://crumb.example/rye",
    "  alias https://scrape.example/1",
    "    - shares 100% of the text with https://crumb.example/rye/print",
  ]
}

test "both reasons about indexing have the code noindex" {
  pages = [
    at("/rye", robots("noindex") + dark_rye),
    at("/rye/print", dark_rye),
    at("/oats", robots("none") + porridge),
  ]
  expect samples.documents(pages).map(found => found.json_line()) == [
    `{"address":"https://crumb.example/oats","reasons":[{"code":"only_copy",`
      + `"message":"the only copy"},{"code":"noindex","message":"asks not to be indexed"}],`
      + `"aliases":[]}`
      + "\n",
    `{"address":"https://crumb.example/rye/print","reasons":[{"code":"noindex",`
      + `"message":"was chosen over https://crumb.example/rye, which asks not to be indexed"}],`
      + `"aliases":[{"address":"https://crumb.example/rye","reasons":[{"code":"same_text",`
      + `"message":"shares 100% of the text with https://crumb.example/rye/print"}]}]}`
      + "\n",
  ]
}

fn searchable_rye() -> Text {
  dark_rye.replace("<title>Sour rye", "<title>How to bake dark bread | Crumb")
}

test "a post whose title is for search engines keeps its address from a staging copy" {
  pages = [
    at("/sour-rye", canonical("https://crumb.example/sour-rye") + searchable_rye()),
    at("/staging/sour-rye", robots("noindex") + dark_rye),
  ]
  expect outline(pages) == [
    "https://crumb.example/sour-rye",
    "  - is named as preferred by the most copies, itself included",
    "  alias https://crumb.example/staging/sour-rye",
    "    - shares 100% of the text with https://crumb.example/sour-rye",
  ]
}

test "a post whose title is for search engines keeps its address from a view for printers" {
  pages = [
    at("/2024/sour-rye", searchable_rye()),
    at("/2024/sour-rye?view=printer", dark_rye),
    at("/2024/", "<title>2024 | Crumb</title><h1>2024</h1>{as_entry(dark_rye)}"),
  ]
  expect outline(pages) == [
    "https://crumb.example/2024/sour-rye",
    "  - has no query",
    "  alias https://crumb.example/2024/",
    "    - shares 98% of the text with https://crumb.example/2024/sour-rye",
    "  alias https://crumb.example/2024/sour-rye?view=printer",
    "    - shares 100% of the text with https://crumb.example/2024/sour-rye",
  ]
}

test "a post keeps its address from its archive, though a third page turned its link away" {
  link = canonical("https://hub.example/rye")
  pages = [
    saved("https://hub.example/rye", dark_rye),
    saved("https://a.example/rye", "<html lang=en-GB>{link}{dark_rye}"),
    at("/2024/05/rye", "<html lang=en-US>{link}{dark_rye}"),
    at("/2024/05/", "<html lang=en-US><title>May</title><h1>May</h1>{as_entry(dark_rye)}"),
  ]
  expect outline(pages) == [
    "https://crumb.example/2024/05/rye",
    "  - is the post's own page, and not a list that shows it",
    "  - its canonical link was not followed: https://a.example/rye is declared to be in another language",
    "  alias https://crumb.example/2024/05/",
    "    - shares 98% of the text with https://crumb.example/2024/05/rye",
    "https://hub.example/rye",
    "  - each of its aliases names an address other than its own",
    "  alias https://a.example/rye",
    "    - names https://hub.example/rye as canonical, and shares 100% of the text",
  ]
}
