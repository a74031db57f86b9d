import ./crumb { at, dark_rye, porridge, release, spelt_loaf }
import ./samples {
  alternate, canonical, documents, outline, prose, reasons_for, refresh, results, saved,
}

test "a copy ruling replaces the page's own claims, even if it's refused" {
  own = each("", canonical("/a"), canonical("/c"), canonical("/c") + canonical("/x"), refresh("/c"))
  pages = [
    saved("/a", own + prose("rye", 77)),
    saved("/b", prose("rye", 102)),
    saved("/c", prose("rye", 59)),
    saved("/oat", prose("oat")),
  ]
  expect results(pages, ["copy /a /b"]) == ["/b /a", "/c", "/oat"]
  expect reasons_for("/a", pages, ["copy /a /b"])
    == ["is a copy of /b by your rulings, and shares 75% of the text"]
  expect reasons_for("/a", pages, ["copy /a /oat"])
    == ["the only copy", "your ruling was not followed: it shares only 0% of the text with /oat"]
  expect documents(pages, ["copy /a /oat"])[0].reasons[1].code == :claim_refused
}

test "a stale copy ruling leaves the page's own claims in force" {
  pages = [
    saved("/a", canonical("/b") + prose("rye", 77)),
    saved("/b", prose("rye", 102)),
    saved("/c", prose("oat")),
    saved("/old", refresh("/b")),
  ]
  expect documents(pages, ["copy /a /gone", "copy /gone /b", "copy /old /c"]) == documents(pages)
}

test "a copy ruling is followed through notices" {
  pages = [
    saved("/a", prose("rye")),
    saved("/b", prose("rye")),
    saved("/lost", refresh("/gone")),
    saved("/old", refresh("/b")),
  ]
  expect reasons_for("/a", pages, ["copy /a /old"])
    == ["is a copy of /b by your rulings, and shares 100% of the text"]
  expect reasons_for("/a", pages, ["copy /a /lost"])[1..]
    == ["your ruling was not followed: https://blog.example/lost leads only to redirects"]
}

test "a copy ruling is never careless, and neither clears nor discredits its site" {
  pages = [("/", 102), ("/c", 77), ("/d", 77), ("/a", 0), ("/b", 0)].map(((link, word_count)) => {
    text = if word_count == 0 { prose(link) } else { prose("home", word_count) }
    saved(link, if link is "/" | "/d" { text } else { canonical("/") + text })
  })

  careless = "its canonical link was not followed: 2 pages on its site with other text also name /"
  expect reasons_for("/d", pages, ["copy /d /"])
    == ["is a copy of / by your rulings, and shares 75% of the text"]
  expect reasons_for("/c", pages, ["copy /d /"]).last() == careless
  expect reasons_for("/c", pages, ["copy /b /"])
    == ["names / as canonical, and shares 75% of the text"]
}

test "a page's canonical link still says which edition it is" {
  links = alternate("en-GB", "/gb") + alternate("en-US", "/us")
  pages = [
    saved("/gb", links + prose("rye")),
    saved("/print", canonical("/gb") + prose("rye")),
    saved("/us", links + prose("rye")),
  ]
  expect results(pages, ["copy /print /us"]) == ["/gb /print", "/us"]
  expect reasons_for("/print", pages, ["copy /print /us"])[1..]
    == ["your ruling was not followed: /us is declared to be in another language"]
}

test "a print view that names itself is ruled a copy of its post" {
  footer = "<p>Printed from the Crumb kitchen notebook for private use only. Please think of the"
    + " trees before you print another sheet.</p>"
  pages = [at("/rye", dark_rye), at("/rye/print", canonical("/rye/print") + dark_rye + footer)]
  ruling: Text = "copy https://crumb.example/rye/print https://crumb.example/rye"
  expect samples.documents(pages, [ruling]).map(found => found.json_line()) == [
    `{"address":"https://crumb.example/rye","reasons":[{"code":"preferred",`
      + `"message":"each of its aliases names an address other than its own"}],`
      + `"aliases":[{"address":"https://crumb.example/rye/print","reasons":[{"code":"ruling",`
      + `"message":"is a copy of https://crumb.example/rye by your rulings,`
      + ` and shares 75% of the text"}]}]}`
      + "\n",
  ]
}

test "a copy ruling merges neither translations nor different text, and may form a loop" {
  pages = [
    at("/gb/rye", "<html lang=en-GB>{dark_rye}"),
    at("/us/rye", "<html lang=en-US>{dark_rye}"),
    at("/oats", porridge),
    at("/spelt", spelt_loaf),
    at("/spelt.html", spelt_loaf),
  ]
  ruled: List<Text> = [
    "copy https://crumb.example/us/rye https://crumb.example/gb/rye",
    "copy https://crumb.example/oats https://crumb.example/gb/rye",
    "copy https://crumb.example/spelt https://crumb.example/spelt.html",
    "copy https://crumb.example/spelt.html https://crumb.example/spelt",
  ]
  expect outline(pages, ruled) == [
    "https://crumb.example/gb/rye",
    "  - the only copy",
    "https://crumb.example/oats",
    "  - the only copy",
    "  - your ruling was not followed: it shares only 0% of the text with https://crumb.example/gb/rye",
    "https://crumb.example/spelt",
    "  - has the shortest address of the best copies",
    "  - the claims form a loop, which was broken here",
    "  alias https://crumb.example/spelt.html",
    "    - is a copy of https://crumb.example/spelt by your rulings, and shares 100% of the text",
    "https://crumb.example/us/rye",
    "  - the only copy",
    "  - your ruling was not followed: https://crumb.example/gb/rye is declared to be in another language",
  ]
}

test "pages that are ruled apart aren't merged through a third, which joins one of them" {
  (link, reason) = each(
    ("", "kept apart by your rulings from: /b"),
    (canonical("/a"), "its canonical link was not followed: your rulings keep it apart from /b"),
  )
  pages = ["/a", "/b", "/c"].map(name => saved(name, link + prose("rye")))
  expect results(pages, ["apart /c /b"]) == ["/a /b", "/c"]
  expect reasons_for("/c", pages, ["apart /c /b"])[1] == reason
}

test "form letters are ruled apart, and a print view stays with its own" {
  pages = [
    at("/v1", release(1)),
    at("/v2", canonical("/v1") + release(2)),
    at("/v2/print", canonical("/v2") + release(2)),
    at("/v3", release(3)),
  ]
  ruling: Text = "apart https://crumb.example/v3 https://crumb.example/v1 https://crumb.example/v2"
  expect outline(pages, [ruling]) == [
    "https://crumb.example/v1",
    "  - the only copy",
    "  - kept apart by your rulings from: https://crumb.example/v2, https://crumb.example/v3",
    "https://crumb.example/v2",
    "  - each of its aliases names an address other than its own",
    "  - its canonical link was not followed: your rulings keep it apart from https://crumb.example/v1",
    "  - kept apart by your rulings from: https://crumb.example/v1, https://crumb.example/v3",
    "  alias https://crumb.example/v2/print",
    "    - names https://crumb.example/v2 as canonical, and shares 100% of the text",
    "https://crumb.example/v3",
    "  - the only copy",
    "  - kept apart by your rulings from: https://crumb.example/v1, https://crumb.example/v2",
  ]
}

test "notices are kept apart too, from each other and from where they lead" {
  pages = [
    saved("/a", refresh("/b")),
    saved("/b", refresh("/rye")),
    saved("/c", refresh("/rye")),
    saved("/rye", prose("rye")),
  ]
  expect results(pages, ["apart /a /rye"]) == ["/a", "/rye /b /c"]
  expect results(pages, ["apart /b /rye"]) == ["/b /a", "/rye /c"]
  expect results(pages, ["apart /b /c"]) == ["/c", "/rye /a /b"]
  expect reasons_for("/a", pages, ["apart /a /rye"])[1]
    == "its redirect was not followed: your rulings keep it apart from /rye"
}

test "a ruling explains a refusal only if nothing else in the document does" {
  pages = [
    saved("/a", prose("x", 160)),
    saved("/b", canonical("/a") + prose("x", 160)),
    saved("/c", canonical("/a") + prose("x", 122)),
    saved("/d", canonical("/a") + prose("x", 202)),
  ]
  expect reasons_for("/d", pages, ["apart /b /d"])[1]
    == "its canonical link was not followed: it shares only 60% of the text with /c"
}

test "a page's last reason names all that it's ruled apart from, once each and in order" {
  pages = ["/b", "/c", "/d"].map(name => saved(name, prose(name)))
    + [saved("/a", alternate("de", "/d") + prose("a"))]
  ruled: List<Text> = ["apart /d /a", "apart /c /a /gone /b", "apart /a /c"]
  expect documents(pages, ruled)[0].reasons.map(reason => "{reason.code}: {reason.message}") == [
    "only_copy: the only copy",
    "translation: kept apart from its translations: /d",
    "ruling: kept apart by your rulings from: /b, /c, /d",
  ]
  expect documents(pages, ["apart /a /gone"]) == documents(pages)
}

test "a claim between pages that are ruled apart gives neither a vote nor a lower rank" {
  (html, rulings): (Text, List<Text>) = each(
    (canonical("/oat/2"), []),
    (refresh("/oat/2"), []),
    (canonical("/old"), []),
    ("", ["copy /a /oat/2"]),
  )
  pages = [
    saved("/a", html + prose("oat", 130)),
    saved("/a/print", prose("oat", 140)),
    saved("/oat", prose("oat", 90)),
    saved("/oat/2", prose("oat", 100)),
    saved("/old", refresh("/oat/2")),
  ]
  ruled = rulings + ["apart /a /oat/2"]
  expect results(pages, ruled) == ["/a /a/print", "/oat /oat/2 /old"]
  expect reasons_for("/a", pages, ruled)[1].ends_with("your rulings keep it apart from /oat/2")
}

test "a claim on a notice counts for nothing if the two are ruled apart" {
  pages = [
    saved("/a", canonical("/old") + prose("rye", 77)),
    saved("/b", prose("rye", 102)),
    saved("/old", refresh(each("/a", "/b"))),
  ]
  expect reasons_for("/a", pages, ["apart /a /old"])[..2] == [
    "the only copy",
    "its canonical link was not followed: your rulings keep it apart from /old",
  ]
}

test "another page's link still leads through a notice that's ruled apart from its target" {
  pages = [
    saved("/a", canonical("/old") + prose("rye", 77)),
    saved("/b", prose("rye", 102)),
    saved("/old", refresh("/b")),
  ]
  expect results(pages, ["apart /old /b"]) == ["/b /a", "/old"]
}

test "claims between pages that are ruled apart form no loop" {
  text = each("", prose("rye"))
  pages = [saved("/a", refresh("/b") + text), saved("/b", refresh("/a") + text)]
  expect reasons_for("/a", pages, ["apart /a /b"]) == [
    "the only copy",
    "its redirect was not followed: your rulings keep it apart from /b",
    "kept apart by your rulings from: /b",
  ]
}

test "a claim that would fail anyway keeps its own explanation" {
  (html, why) = each(
    (canonical("/b") + prose("oat"), "it shares only 0% of the text with /b"),
    (refresh("/b") + alternate("de", "/b"), "/b is declared to be in another language"),
  )
  pages = [saved("/a", html), saved("/b", prose("rye"))]
  expect reasons_for("/a", pages, ["apart /a /b"])[1].ends_with("was not followed: {why}")
}

test "a claim between pages that are ruled apart is neither right nor wrong in its site's record" {
  pages = [("/", "home"), ("/a", "a"), ("/b", "b"), ("/c", "home"), ("/d", "home")].map(
    ((link, topic)) => saved(link, canonical("/") + prose(topic))
  )
  careless = "its canonical link was not followed: 2 pages on its site with other text also name /"
  believed = "names / as canonical, and shares 100% of the text"
  expect reasons_for("/c", pages) == [believed]
  expect reasons_for("/c", pages, ["apart /d /"]).last() == careless
  expect reasons_for("/d", pages, ["apart /d /"])[1].ends_with("your rulings keep it apart from /")
  expect reasons_for("/c", pages[..4], ["apart /c /"])[1] == careless
  expect reasons_for("/c", pages, ["apart /d /", "apart /a /"]) == [believed]
}
