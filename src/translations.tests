// These pages have the same text or nearly, so only the declarations can keep them apart.
import ./crawl { SavedPage }
import ./crumb { at, rye }
import ./samples { alternate, canonical, outline, prose, reasons_for, refresh, results, saved }

fn post(link: Str, head: Str) -> SavedPage { saved(link, head + prose("rye")) }

test "a translation stays separate, even if it names the original as canonical" {
  pages = [post("/en", ""), post("/de", alternate("en", "/en") + canonical("/en"))]
  expect results(pages) == ["/de", "/en"]
  expect reasons_for("/de", pages) == [
    "the only copy",
    "its canonical link was not followed: /en is declared to be in another language",
    "kept apart from its translations: /en",
  ]
}

test "a third page's word is enough" {
  index = saved("/", alternate("en-US", "/us") + alternate("en-GB", "/gb"))
  expect results([index, post("/us", ""), post("/gb", "")]) == ["/", "/gb", "/us"]
}

test "translations aren't merged through a page that both name" {
  pages = [post("/de", canonical("/") + alternate("en", "/en")), post("/en", canonical("/"))]
  expect results(pages + [post("/", "")]) == ["/ /de", "/en"]
}

test "a copy of a translation joins that translation" {
  links = alternate("de", "/de") + alternate("en", "/en") + alternate("x-default", "/en/print")
  english = "<html lang={each("en", "en_US")}>{links}"
  expect results([post("/de", links), post("/en", english), post("/en/print", english)])
    == ["/de", "/en /en/print"]
}

test "a translation that has moved is still one" {
  pages = [post("/en", alternate("de", "/old")), saved("/old", refresh("/de")), post("/de", "")]
  expect results(pages) == ["/de /old", "/en"]
}

test "the lang attribute declares a language too" {
  (other, count) = each(("de", 2), ("en-GB", 2), ("EN-us", 1), ("en", 1), ("und", 1))
  expect results([post("/a", "<html lang=en-US>"), post("/b", "<html lang={other}>")]).size == count
}

test "a notice's lang attribute is only about the notice" {
  pages = [saved("/old", "<html lang=en>{refresh("/de")}"), post("/de", "<html lang=de>")]
  expect results(pages) == ["/de /old"]
}

test "a translation that redirects back to its original stays separate" {
  pages = [post("/en", alternate("de", "/de")), saved("/de", refresh("/en"))]
  expect results(pages) == ["/de", "/en"]
}

test "a page's own old address isn't its translation" {
  pages = [post("/en", "<html lang=en>{alternate("en", "/old")}"), saved("/old", refresh("/en"))]
  expect results(pages) == ["/en /old"]
}

test "a translation's address may have a parameter that begins like an entity" {
  (us, gb) = ("/?p=1&region=us", "/?p=1&region=gb")
  links = alternate("en-US", us) + alternate("en-GB", gb)
  expect results([post(us, links), post(gb, links)]) == [gb, us]
}

test "a translation is still one if it was crawled under another address than its canonical" {
  links = alternate("en-US", "/us") + alternate("en-GB", "/gb")
  expect results([post("/us", links), post("/gb?from=feed", links + canonical("/gb"))])
    == ["/gb?from=feed", "/us"]
}

// How an edition was crawled, and whether its links name the other edition too.
data Visit { is_at_own_address: Bool, is_at_other_address: Bool, names_both: Bool }

test "pages that say which edition they are make one result for each" (visits: [Visit; 2]) {
  regions = ["gb", "us"]
  links = regions.map(region => alternate("en-{region}", "/{region}"))
  var pages = List<SavedPage>(), expected = List<Text>()
  for at, visit in visits {
    address = "/{regions[at]}"
    head = canonical(address) + if visit.names_both { links.join("") } else { links[at] }
    var crawled = List<Text>()
    if visit.is_at_own_address { crawled.push(address) }
    if visit.is_at_other_address { crawled.push("{address}?from=feed") }
    pages += crawled.map(link => post(link, head))
    if not crawled.is_empty() { expected.push(crawled.join(" ")) }
  }

  expect results(pages) == expected
}

test "a translation isn't hidden behind a copy of another edition" {
  links = alternate("en-US", "/us") + alternate("en-GB", "/gb") + alternate("x-default", "/")
  (american, british) = ("{links}<p>In cups", "{links}<p>In grams")
  expect results([post("/", american), post("/us", american), post("/gb", british)])
    == ["/ /us", "/gb"]
}

type Region = au | gb | us

// The links don't name a copy. Its address is better than any edition's, or worse.
data Copied { region: Region, is_print_view: Bool, named_by: List<Region> }

test "each edition is one result with its own copies, whoever names them" (copied: [Copied?; 2]) {
  links = Region.all.map(region => alternate("en-{region.name}", "/{region.name}")).join("")
  var pages = List<(Region, Text, Text)>(), claims = Map<Region, Text>()
  for at, found in copied {
    each_copy = found else continue
    link = if each_copy.is_print_view { "/print/{at}" } else { "/{at}" }
    pages.push((each_copy.region, link, ""))
    for region in each_copy.named_by { claims[region] = canonical(link) }
  }

  for region in Region.all {
    pages.push((region, "/{region.name}", claims.get(region) else ""))
  }

  lines = results(pages.map(((region, link, head)) => {
    SavedPage { ..post(link, "{links}{head}<p>{region.name}"), listed_as: region.name }
  }))

  expect lines.size == 3 and lines.all(line => Set.of(line.words().list()).size == 1)
}

test "a copy joins the edition that it names, though it's more like another" {
  links = alternate("en-US", "/us") + alternate("en-GB", "/gb")
  pages = [post("/us", links + prose("cups", 5)), post("/gb", links)]
  expect results(pages + [post("/print", canonical("/us"))]) == ["/gb", "/us /print"]
}

// Which of an edition's pages declare their language, and whether its print view's address is the
// better one.
data Printed { post_has_lang: Bool, view_has_lang: Bool, is_shorter: Bool, reverses_links: Bool }

test "each edition is one result with the print view that names it, whichever has a lang" (
  printed: [Printed; 3],
) {
  links = Region.all.map(region => alternate("en-{region.name}", "/{region.name}"))
  var pages = List<SavedPage>(), expected = List<Text>()
  for at, region in Region.all {
    edition = printed[at]
    (link, lang) = ("/{region.name}", "<html lang=en-{region.name}>")
    view = if edition.is_shorter { "/{at}" } else { "{link}/print" }
    head =
      canonical(link) + (if edition.reverses_links { links.reversed() } else { links }).join("")
    pages.push(post(link, (if edition.post_has_lang { lang } else { "" }) + links.join("")))
    pages.push(post(view, (if edition.view_has_lang { lang } else { "" }) + head))
    expected.push("{link} {view}")
  }

  expect results(pages) == expected
}

test "a page that's missing from its links is a translation unless every sign of a copy is there" {
  links = alternate("en-GB", "/gb") + alternate("en-US", "/us")
  head = each(
    links,
    links + canonical("/gone"),
    links + canonical("/gb") + canonical("/us"),
    "<html lang=en>{links}{canonical("/gb")}",
    alternate("en-GB", "/gb") + canonical("/gb"),
    links + alternate("en-AU", "/uncrawled") + canonical("/gb"),
  )
  expect results([
    post("/au", head),
    post("/gb", "<html lang=en-GB>{links}"),
    post("/us", "<html lang=en-US>{links}"),
  ]) == ["/au", "/gb", "/us"]
}

test "a page's language is its html element's, or else its body's, and no other tag's" {
  (on_html, on_body): (Str?, Str?) = (each(none, "", "en", "de"), each(none, "", "en", "de"))
  name = each("lang", "xml:lang")
  attributes = [on_html, on_body].map(tag => tag.map(value => "{name}='{value}'") else "")
  head = "<html {attributes[0]}><meta http-equiv=Content-Language content=de>"
    + "<body {attributes[1]}><div lang=de>"
  is_german = on_html == "de" or (on_html != "en" and on_body == "de")
  expect results([post("/a", "<html lang=en>"), post("/b", head)])
    == if is_german { ["/a", "/b"] } else { ["/a /b"] }
}

fn american_rye() -> Text { rye().replace("greased tin", "greased pan") }

test "a print view with its post's hreflang links and no lang isn't a translation of it" {
  links = alternate("en-GB", "/gb/rye") + alternate("en-US", "/us/rye")
  pages = [
    at("/gb/rye", "<html lang=en-GB>{links}{rye()}"),
    at("/us/rye", "<html lang=en-US>{links}{american_rye()}"),
    at("/gb/rye/print", "<html>{links}{canonical("/gb/rye")}{rye()}"),
  ]
  expect outline(pages) == [
    "https://crumb.example/gb/rye",
    "  - each of its aliases names an address other than its own",
    "  - kept apart from its translations: https://crumb.example/us/rye",
    "  alias https://crumb.example/gb/rye/print",
    "    - names https://crumb.example/gb/rye as canonical, and shares 100% of the text",
    "    - kept apart from its translations: https://crumb.example/us/rye",
    "https://crumb.example/us/rye",
    "  - the only copy",
    "  - kept apart from its translations: https://crumb.example/gb/rye, "
      + "https://crumb.example/gb/rye/print",
  ]
}

test "editions that declare their language on the body stay apart" {
  pages = [
    at("/gb/rye", "<html><body lang=en-GB>{rye()}"),
    at("/us/rye", "<html>{canonical("/gb/rye")}<body lang=en-US>{american_rye()}"),
  ]
  expect outline(pages) == [
    "https://crumb.example/gb/rye",
    "  - the only copy",
    "https://crumb.example/us/rye",
    "  - the only copy",
    "  - its canonical link was not followed: "
      + "https://crumb.example/gb/rye is declared to be in another language",
  ]
}
