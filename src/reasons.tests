import ./crumb { at, dark_rye, porridge, spelt_loaf }
import ./samples { canonical, outline, prose, reasons_for, refresh, saved }

test "an alias gives the claim that was followed, and the evidence" {
  (html, reason) = each(
    (canonical("/b") + prose("b", 77), "names /b as canonical, and shares 75% of the text"),
    (refresh("/b") + prose("b", 77), "redirects to /b, and shares 75% of the text"),
    (refresh("/b"), "redirects to /b, and has no text of its own"),
  )
  expect reasons_for("/a", [saved("/a", html), saved("/b", prose("b", 102))]) == [reason]
}

test "a refused claim says what was wrong with it" {
  (html, why) = each(
    (canonical("/b") + prose("a"), "it shares only 0% of the text with /b"),
    (canonical("/b"), "there is too little text to compare it with /b"),
    (
      "{canonical("/b")}<h1>A</h1>{prose("b", 82)}",
      "/b has another headline, and only 80% of the same text",
    ),
    (canonical("/a") + canonical("/b"), "the page names several different addresses"),
    (canonical("/gone"), "https://blog.example/gone is not in the crawl"),
    (canonical("/c"), "https://blog.example/c leads only to redirects"),
  )
  pages = [
    saved("/a", html),
    saved("/b", "<h1>B</h1>{prose("b", 101)}"),
    saved("/c", refresh("/x")),
  ]
  expect reasons_for("/a", pages) == ["the only copy", "its canonical link was not followed: {why}"]
}

test "a claim can be refused for the sake of another alias" {
  pages = [
    saved("/a", canonical("/b") + prose("x", 122)),
    saved("/b", prose("x", 160)),
    saved("/c", refresh("/b") + prose("x", 202)),
  ]
  expect reasons_for("/c", pages)
    == ["the only copy", "its redirect was not followed: it shares only 60% of the text with /a"]
}

test "a true copy on a careless site is merged by its text" {
  pages = ["a", "b", "home"].map(name => saved(name, canonical("/") + prose(name)))
  expect reasons_for("home", pages + [saved("/", prose("home"))]) == [
    "shares 100% of the text with /",
    "its canonical link was not followed: 2 pages on its site with other text also name /",
  ]
}

test "a loop is reported where it's broken" {
  pages = [saved("/a", refresh("/b")), saved("/b", refresh("/a"))]
  expect reasons_for("/a", pages)[1..] == ["the claims form a loop, which was broken here"]
}

test "links that disagree, leave the crawl or lead to a loop of notices each say so" {
  pages = [
    at("/rye", canonical("/rye") + canonical("/oats") + dark_rye),
    at("/oats", canonical("/gone") + porridge),
    at("/spelt", canonical("/a") + spelt_loaf),
    at("/a", "{refresh("/bb")}<p>This page has moved.</p>"),
    at("/bb", "{refresh("/a")}<p>This page has moved.</p>"),
  ]
  expect outline(pages) == [
    "https://crumb.example/a",
    "  - has the shortest address of the best copies",
    "  - the claims form a loop, which was broken here",
    "  alias https://crumb.example/bb",
    "    - redirects to https://crumb.example/a, and has no text of its own",
    "https://crumb.example/oats",
    "  - the only copy",
    "  - its canonical link was not followed: https://crumb.example/gone is not in the crawl",
    "https://crumb.example/rye",
    "  - the only copy",
    "  - its canonical link was not followed: the page names several different addresses",
    "https://crumb.example/spelt",
    "  - the only copy",
    "  - its canonical link was not followed: https://crumb.example/a leads only to redirects",
  ]
}

test "pages that may have lost different posts say so, if ten words are left" {
  (start, end) = each(("<aside>", "</aside>"), ("<div class=menu>", "</div>"), ("", "<main>"))
  word_count = each(9, 10, 50, 51, 200)
  claimant = each("/oat", "//planet.example/oat")
  link = "//blog.example/rye"
  (head, kind) = each((canonical(link), "canonical link"), (refresh(link), "redirect"))
  pages = [(claimant, "oat"), ("/rye", "rye")].map(((address, topic)) => {
    lost = "{start}<h1>{topic}</h1>{prose(topic, 200)}{end}"
    saved(address, "{head}<title>{topic}</title>{lost}{prose("left", word_count)}")
  })

  why = if word_count < 10 { "there is too little text" } else { "too much text was dropped" }
  expect reasons_for(claimant, pages)
    == ["the only copy", "its {kind} was not followed: {why} to compare it with /rye"]
}

test "a result that says noindex is said to, straight after its first reason, and no alias is" {
  text = samples.robots("noindex") + each("", prose("rye"))
  pages = [saved("/a", refresh("/b") + text), saved("/b", refresh("/a") + text)]
  expect reasons_for("/a", pages) == [
    "comes first alphabetically among equally good copies",
    "asks not to be indexed",
    "the claims form a loop, which was broken here",
  ]
  expect samples.documents(pages)[0].aliases[0].reasons.map(reason => reason.code) == [:redirect]
}
