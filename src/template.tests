import ./blogs { Topic, post_words }
import ./crumb { at, dark_rye, porridge, spelt_loaf }
import ./layouts { Layout }
import ./samples { outline, prose, results, saved }

fn framed(link: Str, post: Str) -> SavedPage {
  saved(link, "<div>{prose("about")}</div><div>{post}</div>")
}

fn block_counts(take pages: List<SavedPage>) -> List<Int> {
  remove(edit pages)
  pages.map(page => page.markup.blocks.size)
}

test "a sidebar around three different posts is removed, on that site alone" {
  var pages = ["a", "b", "c", "//other.example"].map(link => framed(link, prose(link, 10)))
  remove(edit pages)
  expect pages.map(page => page.markup.blocks.size) == [1, 1, 1, 2]
  expect pages[0].markup.blocks[0].text.starts_with("a0 a1")
}

test "a post that was crawled many times is kept" {
  pages = List.filled_by(20, n => saved("/rye?visit={n}", "{prose("rye")}<div>Visitor {n}</div>"))
  expect block_counts(pages).all(count => count == 2)
}

test "a post that leads every tag page is kept" {
  tags = ["a", "b", "c"].map(tag => framed("/tag/{tag}", prose("rye") + prose(tag)))
  expect block_counts(tags + [framed("/rye", prose("rye"))]) == [2, 2, 2, 1]
}

test "a larger site may have two templates" {
  pages = List.filled_by(20, n => saved("/{n}", "{prose("side{n % 2}x")}<div>{prose("post{n}x")}"))
  expect block_counts(pages).all(count => count == 1)
}

test "a repeated heading is kept only above the first words of the post that it names" {
  (teaser, kept) = each(
    ("<h2>Oat</h2>{prose("oat", 10)}", 3),
    ("<h2>OAT!</h2><p>May 3{prose("oat", 10)}", 4),
    ("<h2>Oat</h2>{prose("advert", 10)}", 2),
    ("<h2>Oat</h2>{prose("oat", 10).replace("p>", "h3>")}", 1),
    ("<h2>Read on</h2>{prose("oat", 10)}", 2),
    ("<div><h2>Oat</h2>{prose("oat", 10)}</div>", 1),
  )
  pages = ["a", "b", "c"].map(link => framed(link, prose(link) + teaser))
  expect block_counts(pages + [framed("oat", "<h1>Oat</h1>{prose("oat")}")])
    == [kept, kept, kept, 2]
}

test "a template is on over half of a site's pages, or on a quarter if that's at least ten" {
  (count, site_size, is_template) =
    each((3, 5, true), (3, 6, false), (9, 18, false), (10, 40, true), (10, 41, false))
  pages = List.filled_by(site_size, n => {
    post = prose("post{n}x", 10)
    if n < count { framed("/{n}", post) } else { saved("/{n}", post) }
  })

  expect block_counts(pages)[0] == if is_template { 1 } else { 2 }
}

test "each post is one result with its mirror, however much of the site was mirrored" (
  is_mirrored: [Bool; 4],
  has_banner: Bool,
  layout: Layout,
) {
  banner: Text = if has_banner { "<div id=saved>{prose("saved", 12)}</div>" } else { "" }
  var pages = List<SavedPage>(), expected = List<Text>()
  for topic in Topic.all {
    html = topic.title() + layout.around("blog", topic.entry(2, post_words))
    pages.push(saved(topic.link(), html))
    var line = topic.link()
    if is_mirrored[Int(topic)] {
      pages.push(saved("//mirror.example/{topic.name}", banner + html))
      line.add(" //mirror.example/{topic.name}")
    }

    expected.push(line)
  }

  expect samples.results(pages) == expected.sorted()
}

test "short posts inside a long template stay apart" {
  pages = ["a", "b", "c"].map(name => saved(name, "{prose("about", 500)}<div>{prose(name, 20)}"))
  expect results(pages + [saved("a/print", prose("a", 20))]) == ["a a/print", "b", "c"]
}

test "a post beside a long unlabeled sidebar keeps its print view" {
  posts = [("/rye", dark_rye), ("/oats", porridge), ("/spelt", spelt_loaf)].map(((path, post)) => {
    at(path, post.replace("</title>", "</title><div>") + "</div><div>{prose("link", 300)}</div>")
  })

  expect outline(posts + [at("/rye/print", dark_rye)]) == [
    "https://crumb.example/oats",
    "  - the only copy",
    "https://crumb.example/rye",
    "  - looks least like a print view, a tag page or a mirror",
    "  alias https://crumb.example/rye/print",
    "    - shares 100% of the text with https://crumb.example/rye",
    "https://crumb.example/spelt",
    "  - the only copy",
  ]
}

test "a mirror of one page joins it, along with the site's unlabeled sidebar" {
  pages = [("/a", "a"), ("/b", "b"), ("/c", "c"), ("//mirror.example/a", "a")].map(
    ((link, topic)) => saved(link, "{prose("about")}<div>{prose(topic)}")
  )
  expect results(pages) == ["/a //mirror.example/a", "/b", "/c"]
}
