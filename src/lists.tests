import ./blogs { PrintView, Topic, heading, post_words }
import ./crawl { SavedPage }
import ./crumb { as_entry, at, dark_rye, lino_text, may_archive, rye, rye_text, titled }
import ./layouts { Layout }
import ./samples {
  canonical, outline, prose, reasons_for, results, robots, rye_archive, rye_post, saved,
}

// Here both have the site's name in their titles, and the archive has a headline of its own.
const post = rye_post("Rye - Crumb")
const archive = rye_archive("<title>May - Crumb</title><h1>May</h1>")

test "a page only lists a post if every condition holds" {
  (list, link, own_page) = each(
    (archive, "//other.example/rye-bread", post),
    (archive, "/print/rye", post),
    (archive, "/may/rye", "<title>Crumb</title><h1>Rye</h1>{prose("rye")}"),
    ("<title>May: Rye</title><h2>Rye</h2>{prose("rye")}", "/may/rye", post),
    ("<title>May</title><b>Rye</b>{prose("rye")}", "/may/rye", post),
  )
  expect results([saved("/may", list), saved(link, own_page)]) == ["/may {link}"]
}

test "a post's address may look as much like a copy as the list's" {
  expect results([saved("/tag/a", archive), saved("/tag/a/rye", post)]) == ["/tag/a/rye /tag/a"]
}

test "a page with the same headline and other text isn't the listed post" {
  pages = [
    saved("/may", archive),
    saved("/rye", "<title>Rye</title><h1>Rye</h1>{prose("other")}"),
    saved("//mirror.example/", prose("rye")),
  ]
  expect results(pages) == ["/may //mirror.example/", "/rye"]
}

test "a list loses even if more copies name it" {
  mirror = saved("//mirror.example/", canonical("//blog.example/may") + post)
  pages = [saved("/may", canonical("/may") + archive), saved("/may/rye", post), mirror]
  expect results(pages) == ["/may/rye /may //mirror.example/"]
  expect reasons_for("/may/rye", pages) == ["is the post's own page, and not a list that shows it"]
}

test "a list loses to a post that it only resembles enough through a third copy" {
  pages = [
    saved("/may", archive),
    saved("/may/rye", post + prose("more", 33)),
    saved("/may/rye/print", post + prose("more", 15)),
  ]
  expect results(pages) == ["/may/rye /may /may/rye/print"]
}

test "a post doesn't list the front page by showing the site's name" {
  body = "<h1>Crumb</h1><h2>Rye</h2>{prose("rye")}"
  expect results([
    saved("/", "<title>Crumb</title>{body}"),
    saved("/rye", "<title>Rye</title>{body}"),
  ]) == ["/rye /"]
}

test "lists of one post are all copies of it, whatever they're called" {
  tag = "<title>Bread - Crumb</title><h1>Bread</h1><h2>Rye</h2>{prose("rye")}"
  expect results([saved("/may", archive), saved("/may/rye", post), saved("/tag/bread", tag)])
    == ["/may/rye /may /tag/bread"]
}

test "a notice isn't the listed post" {
  text = "<h2>We moved</h2>{prose("box", 30)}"
  expect results([
    saved("/new", "<title>Crumb</title>{text}"),
    saved("/old", "<title>We moved</title>{samples.refresh("/new")}{text}"),
    saved("//mirror.example/", text),
  ]) == ["/new /old //mirror.example/"]
}

test "the front page lists a post whose title has the site's longer name too" {
  body = "<h1>The Crumb Blog</h1><h2>Rye</h2>{prose("rye")}"
  expect results([
    saved("/", "<title>The Crumb Blog</title>{body}"),
    saved("/rye", "<title>Rye - The Crumb Blog</title>{body}"),
  ]) == ["/rye /"]
}

test "a post keeps its address from a list, whichever of their names is the longest" {
  (site, headline) = (each("Crumb", "The Crumb Baking Blog"), each("Rye", "Sour rye bread"))
  month = each("", "May", "All the posts from May")
  title: Text = each(headline, "{headline} - {site}", "{site}: {headline}")
  entry = "<h3>{headline}</h3>{prose("rye")}"
  expect results([
    saved("/may", "<title>{month} {site}</title><h1>{site}</h1><h2>{month}</h2>{entry}"),
    saved("/may/rye", "<title>{title}</title><h1>{site}</h1>{entry}"),
  ]) == ["/may/rye /may"]
}

test "a post whose address spells its headline keeps it from lists and copies" {
  (headline, slug) = each(
    ("Lino print", "lino-print"),
    ("The price tag!", "The_Price_Tag"),
    ("Mirror glaze", "mirror.glaze"),
    ("Ann’s 2.5 amp fuse", "anns-2.5-amp-fuse"),
    ("Ann's cache", "ann-s-cache"),
    ("Café category", "café%20category"),
  )
  link = "/2024/05/{slug}{each("", "/", ".html", ".PHP5/")}"
  site = each("Crumb", "The Crumb Blog About Bread And Other Things")
  banner: Text = each("", "<h1>{site}</h1>")
  body = "{banner}<h2>{headline}</h2>{prose("rye")}"
  own_page = "<title>{headline} - {site}</title>{body}"
  expect results([
    saved("/2024/05/", "<title>{site}</title>{body}"),
    saved(link, own_page),
    saved("/print/1", own_page),
    saved("//mirror.example/{slug}", own_page),
  ]) == ["{link} /2024/05/ /print/1 //mirror.example/{slug}"]
}

test "a list doesn't take a post's address by spelling its own name" {
  list = saved("/tags", "<title>Tags - Crumb</title><h1>Tags</h1><h2>Rye</h2>{prose("rye")}")
  expect results([list, saved("/rye-to-print", post)]) == ["/rye-to-print /tags"]
}

test "a post that spells its headline doesn't list a print view that has a better title" {
  name = each("Lino print", "Lino print (print view)")
  expect results([
    saved("/lino-print", "<title>Crumb</title><h1>Lino print</h1>{prose("lino")}"),
    saved("/print/1", "<title>{name}</title><h1>{name}</h1>{prose("lino")}"),
  ]) == ["/lino-print /print/1"]
}

test "a month's archive doesn't take the address of its one post" {
  expect outline([at("/2024/05/", may_archive()), at("/2024/05/rye", rye())]) == [
    "https://crumb.example/2024/05/rye",
    "  - is the post's own page, and not a list that shows it",
    "  alias https://crumb.example/2024/05/",
    "    - shares 98% of the text with https://crumb.example/2024/05/rye",
  ]
}

test "nor does a front page or a tag page that names itself as canonical" {
  entry = "<h2>Sour rye</h2>{rye_text}"
  expect outline([
    at("/", "<title>Crumb</title>{canonical("/")}{entry}"),
    at("/rye", rye()),
    at("/tag/bread", canonical("/tag/bread") + titled("Bread") + entry),
  ])
    == [
      "https://crumb.example/rye",
      "  - is the post's own page, and not a list that shows it",
      "  alias https://crumb.example/",
      "    - shares 100% of the text with https://crumb.example/rye",
      "  alias https://crumb.example/tag/bread",
      "    - shares 99% of the text with https://crumb.example/rye",
    ]
}

test "a post doesn't lose to a print view that has a better title" {
  pages = [at("/rye", "<title>Crumb</title><h1>Sour rye</h1>{rye_text}"), at("/rye/print", rye())]
  expect outline(pages) == [
    "https://crumb.example/rye",
    "  - looks least like a print view, a tag page or a mirror",
    "  alias https://crumb.example/rye/print",
    "    - shares 100% of the text with https://crumb.example/rye",
  ]
}

test "an archive doesn't take the address of a post about a print" {
  pages = [
    at("/2024/05/", "{titled("May 2024")}<h2>Lino print</h2>{lino_text}"),
    at("/2024/05/lino-print", titled("Lino print") + lino_text),
    at("/2024/06/rye.html", titled("Rye") + rye_text),
    at("/rye-print", titled("Rye") + rye_text),
  ]
  expect outline(pages) == [
    "https://crumb.example/2024/05/lino-print",
    "  - is the post's own page, and not a list that shows it",
    "  alias https://crumb.example/2024/05/",
    "    - shares 96% of the text with https://crumb.example/2024/05/lino-print",
    "https://crumb.example/2024/06/rye.html",
    "  - looks least like a print view, a tag page or a mirror",
    "  alias https://crumb.example/rye-print",
    "    - shares 100% of the text with https://crumb.example/2024/06/rye.html",
  ]
}

table Headline | text: Str        | slug: Str {
  plain        | "Sour rye"       | "sour-rye"
  with_sign    | "Lino print"     | "Lino_Print"
  possessive   | "Ann’s café rye" | "anns-caf%C3%A9-rye"
}

// The headings that a blog puts around a post's headline.
data Theme { headline: Headline, has_site_name: Bool, has_subtitle: Bool }

fn Theme.page(self, link: Str, title: Title, after_headline: Str = "") -> SavedPage {
  headline = @headline.text + after_headline
  var html: Text = "<title>{title.text.replace("HEADLINE", headline)}</title>"
  if @has_site_name { html.add("<h1>The Crumb Baking Blog</h1>") }
  html.add("<h2>{headline}</h2>")
  if @has_subtitle { html.add("<h3>Recipe</h3>") }
  saved(link, html + prose("rye"))
}

table Title | text: Str {
  missing   | ""
  site      | "The Crumb Baking Blog"
  search    | "How to bake dark bread"
  headline  | "HEADLINE"
  with_site | "HEADLINE - The Crumb Baking Blog"
  in_full   | "HEADLINE: recipe"
}

test "a post at an address that spells its headline keeps it, whatever its title" (
  theme: Theme,
  title: Title,
  has_front_page: Bool,
  is_copy_ruled_out: Bool,
) {
  link = "/2024/{theme.headline.slug}{each("", "/", ".html")}"
  copy_title = each(Title.headline, :with_site, :in_full)
  var copied = theme.page("/s/1", copy_title, each("", " (printer friendly)"))
  if not is_copy_ruled_out { copied.markup.robots.push("noindex") }
  var pages: List<SavedPage> = [theme.page(link, title), copied]
  if has_front_page { pages.push(theme.page("/", :site)) }

  ruled: List<Text> = if is_copy_ruled_out { ["mirror /s"] } else { [] }

  // Then it's just like the front page in the next test, with its subtitle as the post's headline.
  is_like_front_page =
    theme.has_subtitle and copy_title == :in_full and title is :headline | :with_site
  expect samples.documents(pages, ruled).map(found => found.address)
    == if is_like_front_page { ["/s/1"] } else { [link] }
}

fn searchable_rye() -> Text {
  dark_rye.replace("<title>Sour rye", "<title>How to bake dark bread | Crumb")
}

test "a post whose title is for search engines keeps its address from a staging copy" {
  pages = [
    at("/sour-rye", canonical("https://crumb.example/sour-rye") + searchable_rye()),
    at("/staging/sour-rye", robots("noindex") + dark_rye),
  ]
  expect outline(pages) == [
    "https://crumb.example/sour-rye",
    "  - is named as preferred by the most copies, itself included",
    "  alias https://crumb.example/staging/sour-rye",
    "    - shares 100% of the text with https://crumb.example/sour-rye",
  ]
}

test "a post whose title is for search engines keeps its address from a view for printers" {
  pages = [
    at("/2024/sour-rye", searchable_rye()),
    at("/2024/sour-rye?view=printer", dark_rye),
    at("/2024/", "<title>2024 | Crumb</title><h1>2024</h1>{as_entry(dark_rye)}"),
  ]
  expect outline(pages) == [
    "https://crumb.example/2024/sour-rye",
    "  - has no query",
    "  alias https://crumb.example/2024/",
    "    - shares 98% of the text with https://crumb.example/2024/sour-rye",
    "  alias https://crumb.example/2024/sour-rye?view=printer",
    "    - shares 100% of the text with https://crumb.example/2024/sour-rye",
  ]
}

test "a front page isn't excused by spelling the site's name, even if that's the longest heading" {
  body = "<h1>Crumb Blog</h1><h2>Rye</h2>{prose("rye")}"
  expect results([
    saved("/crumb-blog/", "<title>Crumb Blog</title>{body}"),
    saved("/crumb-blog/1", "<title>Rye - Crumb Blog</title>{body}"),
  ]) == ["/crumb-blog/1 /crumb-blog/"]
}

test "a list isn't excused by an address that spells something else, or looks like a list's" {
  (link, name) = each(
    ("/tag/lino-print", "May"),
    ("/lino-print?tag=1", "May"),
    ("/lino-print.print", "May"),
    ("/lino-print/2", "May"),
    ("/lino", "May"),
    ("/may", "May"),
    ("/crumb/", "Crumb"),
  )
  entry = "<h2>Lino print</h2>{prose("lino")}"
  title = each("Crumb", "Archive")
  expect results([
    saved(link, "<title>{title}</title>{canonical(link)}<h1>{name}</h1>{entry}"),
    saved("/2024/05/post-1", "<title>Lino print - Crumb</title><h1>Crumb</h1>{entry}"),
  ]) == ["/2024/05/post-1 {link}"]
}

table Index | link: Str    | title: Str {
  front     | "/"          | "Crumb"
  year      | "/2024/"     | "2024 - Crumb"
  month     | "/2024/05/"  | "May - Crumb"
  tag       | "/tag/bread" | "Bread - Crumb"
}

// How a list shows its one post.
data Listing { has_name: Bool, has_description: Bool, names_itself: Bool }

fn Listing.page(self, index: Index, layout: Layout) -> SavedPage {
  var head = "<title>{index.title}</title>", html = ""
  if @names_itself { head.add(canonical(index.link)) }
  if @has_name { html.add(heading(1, index.title.cut(' ').0)) }
  if @has_description { html.add(prose("about", 30)) }
  saved(index.link, head + layout.around("blog", html + Topic.rye.entry(2, post_words)))
}

// A post, with the copies of it that were crawled.
data Copies {
  has_site_name: Bool,
  listings: [Listing?; 4],
  print_view: PrintView,
  mirror_names: Index?,
  layout: Layout,
}

fn Copies.pages(self) -> List<SavedPage> {
  html = "<title>On rye</title>{Topic.rye.entry(2, post_words)}"
  link = Topic.rye.link()
  var pages =
    Index.all.filter_map(index => @listings[Int(index)].map(shown => shown.page(index, @layout)))
  own = if @has_site_name { heading(1, "Crumb") + html } else { html }
  pages.push(saved(link, @layout.around("blog", own)))
  if @print_view != :missing {
    pages.push(
      saved("{link}/print", if @print_view == :with_claim { canonical(link) + html } else { html })
    )
  }

  if @mirror_names is some(index) {
    pages.push(saved("//mirror.example/rye", canonical("//blog.example{index.link}") + html))
  }

  pages + @layout.other_pages("blog", 3)
}

test "a post is one result with every list that shows just it, and keeps its address" (
  copies: Copies,
) {
  expect layouts.documents(copies.pages()).map(document => document.address) == [Topic.rye.link()]
}

test "no list gains a post's address, whichever of their pages say noindex" (
  copies: Copies,
  says_noindex: [Bool; 7],
) {
  var pages = copies.pages()
  for at, edit page in pages {
    if says_noindex.get(at) == true { page.markup.robots.push("noindex") }
  }

  [document] = layouts.documents(pages) else panic("noindex changed which pages are together")
  expect Index.all.all(index => index.link != document.address)
}
