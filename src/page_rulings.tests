import ./samples { alternate, canonical, documents, prose, reasons_for, refresh, results, saved }

test "a copy ruling replaces the page's own claims, even if it's refused" {
  own = each("", canonical("/a"), canonical("/c"), canonical("/c") + canonical("/x"), refresh("/c"))
  pages = [
    saved("/a", own + prose("rye", 77)),
    saved("/b", prose("rye", 102)),
    saved("/c", prose("rye", 59)),
    saved("/oat", prose("oat")),
  ]
  expect results(pages, ["copy /a /b"]) == ["/b /a", "/c", "/oat"]
  expect reasons_for("/a", pages, ["copy /a /b"])
    == ["is a copy of /b by your rulings, and shares 75% of the text"]
  expect reasons_for("/a", pages, ["copy /a /oat"])
    == ["the only copy", "your ruling was not followed: it shares only 0% of the text with /oat"]
  expect documents(pages, ["copy /a /oat"])[0].reasons[1].code == :claim_refused
}

test "a stale copy ruling leaves the page's own claims in force" {
  pages = [
    saved("/a", canonical("/b") + prose("rye", 77)),
    saved("/b", prose("rye", 102)),
    saved("/c", prose("oat")),
    saved("/old", refresh("/b")),
  ]
  expect documents(pages, ["copy /a /gone", "copy /gone /b", "copy /old /c"]) == documents(pages)
}

test "a copy ruling is followed through notices" {
  pages = [
    saved("/a", prose("rye")),
    saved("/b", prose("rye")),
    saved("/lost", refresh("/gone")),
    saved("/old", refresh("/b")),
  ]
  expect reasons_for("/a", pages, ["copy /a /old"])
    == ["is a copy of /b by your rulings, and shares 100% of the text"]
  expect reasons_for("/a", pages, ["copy /a /lost"])[1..]
    == ["your ruling was not followed: https://blog.example/lost leads only to redirects"]
}

test "a copy ruling is never careless, and neither clears nor discredits its site" {
  pages = [("/", 102), ("/c", 77), ("/d", 77), ("/a", 0), ("/b", 0)].map(((link, word_count)) => {
    text = if word_count == 0 { prose(link) } else { prose("home", word_count) }
    saved(link, if link is "/" | "/d" { text } else { canonical("/") + text })
  })

  careless = "its canonical link was not followed: 2 pages on its site with other text also name /"
  expect reasons_for("/d", pages, ["copy /d /"])
    == ["is a copy of / by your rulings, and shares 75% of the text"]
  expect reasons_for("/c", pages, ["copy /d /"]).last() == careless
  expect reasons_for("/c", pages, ["copy /b /"])
    == ["names / as canonical, and shares 75% of the text"]
}

test "a page's canonical link still says which edition it is" {
  links = alternate("en-GB", "/gb") + alternate("en-US", "/us")
  pages = [
    saved("/gb", links + prose("rye")),
    saved("/print", canonical("/gb") + prose("rye")),
    saved("/us", links + prose("rye")),
  ]
  expect results(pages, ["copy /print /us"]) == ["/gb /print", "/us"]
  expect reasons_for("/print", pages, ["copy /print /us"])[1..]
    == ["your ruling was not followed: /us is declared to be in another language"]
}
