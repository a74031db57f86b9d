import ./crumb { at, dark_rye, porridge, spelt_loaf }
import ./samples { canonical, outline, prose, refresh, saved }

// The pages are at /0, /1 and so on.
fn verdicts(pages: [Text]) -> List<Verdict> {
  weigh(page.examine(List.filled_by(pages.size, id => saved("/{id}", pages[id]))).0)
}

test "a claim is tested against the text" {
  names_first = each(canonical("/0"), refresh("/0"))
  expect verdicts([
    canonical("/0") + prose("a"),
    names_first + prose("a"),
    names_first + prose("b"),
  ]) == [:names_itself, :confirmed(0), :refuted(0, :text(0))]
}

test "a claim is followed through notices" {
  expect verdicts([canonical("/1") + prose("a"), refresh("/2"), refresh("/3"), prose("a")])
    == [:confirmed(3), :moved(2), :moved(3), :silent]
  expect verdicts([canonical("/1") + prose("a"), refresh("/0")]) == [:names_itself, :moved(0)]
}

test "a claim that leads to no text is ignored" {
  expect verdicts([canonical("/1") + prose("a"), refresh("/9")])
    == [:only_redirects("https://blog.example/1"), :not_in_crawl("https://blog.example/9")]
  expect verdicts([canonical("/1") + prose("a"), refresh("/2"), refresh("/1")])
    == [:only_redirects("https://blog.example/1"), :moved(2), :moved(1)]
}

test "a page's canonical links have to agree, and its redirect overrides them" {
  (tags, verdict) = each(
    (canonical("/1") + canonical("/0"), Verdict.conflicting),
    (canonical("/1") + canonical("/2"), Verdict.confirmed(1)),
    (canonical("/0") + refresh("/1"), Verdict.confirmed(1)),
  )
  expect verdicts([tags + prose("a"), prose("a"), refresh("/1")])[0] == verdict
}

test "a site that names one address on every page isn't believed, and other sites still are" {
  home = canonical("https://blog.example/")
  (pages, _) = page.examine([
    saved("/", prose("home")),
    saved("/a", home + prose("a")),
    saved("/b", home + prose("b")),
    saved("/c", home + prose("home", 75)),
    saved("//mirror.example/", home + prose("home", 75)),
  ])
  expect weigh(pages)[3..] == [:careless(0, 2), :confirmed(0)]
}

test "a site is careless if two claims, and over half, fail on their text" {
  (right, wrong) = (prose("a"), prose("b"))
  retitled = "<h1>B</h1>{prose("a", 80)}"
  german = "<html lang=de>{prose("a")}"
  (others, verdict): (List<Text>, Verdict) = each(
    ([wrong], :confirmed(0)),
    ([wrong, wrong, right], :confirmed(0)),
    ([wrong, wrong, wrong, right], :careless(0, 3)),
    ([wrong, retitled], :careless(0, 2)),
    ([wrong, german, "A photo"], :confirmed(0)),
  )
  claimants = ([right] + others).map(html => canonical("/0") + html)
  expect verdicts(["<html lang=en><h1>A</h1>{prose("a")}"] + claimants)[1] == verdict
}

test "a careless site's print view is merged by its text alone" {
  link = canonical("https://crumb.example/rye")
  pages = [
    at("/rye", dark_rye),
    at("/rye/print", link + dark_rye),
    at("/oats", link + porridge),
    at("/spelt", link + spelt_loaf),
  ]
  expect outline(pages) == [
    "https://crumb.example/oats",
    "  - the only copy",
    "  - its canonical link was not followed: it shares only 0% of the text with https://crumb.example/rye",
    "https://crumb.example/rye",
    "  - looks least like a print view, a tag page or a mirror",
    "  alias https://crumb.example/rye/print",
    "    - shares 100% of the text with https://crumb.example/rye",
    "    - its canonical link was not followed: 2 pages on its site with other text also name https://crumb.example/rye",
    "https://crumb.example/spelt",
    "  - the only copy",
    "  - its canonical link was not followed: it shares only 0% of the text with https://crumb.example/rye",
  ]
}

test "a post that was dropped as a sidebar isn't taken at its word, as a notice is" {
  post = "<title>Rye</title><div class='layout sidebar'><h1>Rye</h1>{prose("rye")}</div>"
  expect verdicts([prose("home"), refresh("/0") + post])[1] == :refuted(0, :too_little_text)
}
