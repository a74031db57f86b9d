import ./crumb { at, dark_rye, oats_text, porridge, titled }
import ./layouts { Site }
import ./samples { canonical, compare, content_of, outline, prose, refresh, results, saved }

test "headlines differ only if neither page shows the other's" {
  post = content_of("<h1>Release 1</h1>")
  expect have_different_headlines(post, content_of("<h1>Release 12</h1><p>After Release 1"))
  same = content_of(each("<h1>Print: release 1</h1>", "<h1>News</h1><h2>Release 1</h2>", "<p>Hi"))
  expect not have_different_headlines(post, same) and not have_different_headlines(same, post)
}

test "a headline that extends another is a different one" {
  sequel = content_of("<title>Rye, part 2</title><h1>Rye, part 2</h1>")
  expect have_different_headlines(sequel, content_of("<title>Rye</title><h1>Rye</h1>"))
}

test "a headline may be in the title alone" {
  mirror = content_of("<title>Rye</title><h1>Planet Bread</h1><b>Rye</b>")
  expect not have_different_headlines(mirror, content_of("<h1>Print view</h1><h2>Rye</h2>"))
}

test "a claim merges a renamed post, unless it has grown too" {
  more = "<p>Grate an apple over each bowl at the table.</p>"
  pages = [
    at("/rye", dark_rye),
    at("/dark", canonical("/rye") + dark_rye.replace("Sour rye", "Dark bread")),
    at("/oats", porridge),
    at("/winter", canonical("/oats") + porridge.replace("Porridge", "Winter oats") + more),
  ]
  expect outline(pages) == [
    "https://crumb.example/oats",
    "  - the only copy",
    "https://crumb.example/rye",
    "  - each of its aliases names an address other than its own",
    "  alias https://crumb.example/dark",
    "    - names https://crumb.example/rye as canonical, and shares 96% of the text",
    "https://crumb.example/winter",
    "  - the only copy",
    "  - its canonical link was not followed: https://crumb.example/oats has another headline, and only 84% of the same text",
  ]
}

test "short pages with different titles aren't merged through one that has none" {
  pages = [("/", ""), ("/oat", "Oat"), ("/rye", "Rye")].map(((link, title)) => {
    saved(link, "{canonical("/")}<title>{title}</title>{prose("caption", 20)}")
  })

  expect results(pages) == ["/ /oat", "/rye"]
}

test "short pages' titles are the reason only if nothing else is" {
  (rye, oat) = ("<title>Rye</title>", "<title>Oat</title>")
  expect compare(rye + prose("rye", 20), oat + prose("oat", 20), is_claimed: true) == :text(0)
  expect compare("{rye}Loading", "{oat}Loading", is_claimed: true) == :too_little_text
}

// `name` is what's left of a title without case, punctuation and words such as "print".
table Title   | text: Str             | name: Str {
  missing     | ""                    | ""
  only_view   | "Print view"          | ""
  rye         | "Rye - Crumb"         | "rye crumb"
  printed_rye | "RYE | crumb (print)" | "rye crumb"
  oat         | "Oat - Crumb"         | "oat crumb"
  site        | "Crumb"               | "crumb"
}

// `title` is the word in a title that repeats the heading.
table Heading | html: Str        | title: Str? {
  missing     | "<p>Rye</p>"     | none
  only_view   | "<h1>Print</h1>" | none
  rye         | "<h1>Rye</h1>"   | "rye"
  lesser_rye  | "<h2>RYE!</h2>"  | "rye"
}

fn Title.repeats(self, heading: Heading) -> Bool {
  heading.title is some(word) and @name.contains(word)
}

test "two pages with the same text are merged, unless they're short and only a title names each" (
  titles: [Title; 2],
  headings: [Heading; 2],
  is_claimed: Bool,
) {
  (word_counts, site): ([Size; 2], Site) =
    each(([10, 10], :blog), ([50, 50], :blog), ([50, 51], :blog), ([50, 50], :planet))
  link = if is_claimed { canonical("//blog.example/0") } else { "" }
  pages = [(0, Site.blog), (1, site)].map(((n, host)) => {
    body = "{headings[n].html}{prose("caption", word_counts[n] - 1)}"
    saved("//{host.name}.example/{n}", "{link}<title>{titles[n].text}</title>{body}")
  })

  titles_differ = titles.all(title => title.name != "") and titles[0].name != titles[1].name
  share_name = titles.any(title => headings.all(heading => title.repeats(heading)))
  are_apart = site == :blog and word_counts[1] <= 50 and titles_differ and not share_name
  expect samples.results(pages).size == if are_apart { 2 } else { 1 }
}

test "a script-built site's posts aren't aliases of its home page" {
  shell = "<div id=root></div><p>You need to enable JavaScript in your browser to read this site."
  pages = [
    ("/", "Crumb"),
    ("/oats", "Porridge - Crumb"),
    ("/rye", "Sour rye - Crumb"),
    ("/rye?from=feed", "Sour rye - Crumb"),
  ].map(((path, title)) => at(path, "{canonical("/")}<title>{title}</title>{shell}"))
  refused = "- its canonical link was not followed: "
    + "there is too little text to compare it with https://crumb.example/"
  expect outline(pages) == [
    "https://crumb.example/",
    "  - the only copy",
    "https://crumb.example/oats",
    "  - the only copy",
    "  {refused}",
    "https://crumb.example/rye",
    "  - has no query",
    "  {refused}",
    "  alias https://crumb.example/rye?from=feed",
    "    - shares 100% of the text with https://crumb.example/rye",
    "    {refused}",
  ]
}

test "comic strips stay apart, while a short post keeps its print view and its old address" {
  strip = """
    <h1>Crumb Comics</h1><img src=strip.png><p>A new strip every Monday and Friday, drawn at the
    kitchen table while the bread rises.</p>
    """
  pages = [
    at("/comic/1", "<title>The starter escapes</title>{strip}"),
    at("/comic/2", "<title>Overproofed</title>{strip}"),
    at("/oats", titled("Porridge") + oats_text),
    at("/oats/print", "<title>Crumb on paper</title><h1>Porridge</h1>{oats_text}"),
    at("/porridge", "{refresh("/oats")}<title>Moved</title><p>This page has moved.</p>"),
  ]
  expect outline(pages) == [
    "https://crumb.example/comic/1",
    "  - the only copy",
    "https://crumb.example/comic/2",
    "  - the only copy",
    "https://crumb.example/oats",
    "  - is the post's own page, and not a list that shows it",
    "  alias https://crumb.example/oats/print",
    "    - shares 100% of the text with https://crumb.example/oats",
    "  alias https://crumb.example/porridge",
    "    - redirects to https://crumb.example/oats, and has no text of its own",
  ]
}
