// These tests call the real Python, in its sandbox.
import ./crumb { at, rye }
import ./samples { canonical, outline, saved }

fn texts(saved: [u8]) -> List<Text> { Reader.parse(saved).blocks.map(block => block.text) }

fn dropped_sizes(markup: Markup) -> List<Size> { markup.dropped.map(lost => lost.char_count) }

test "declarations are collected as written" {
  markup = Reader.parse("""
    <html lang=en><title>Rye &amp; spelt</title><base href="/posts/">
    <LINK REL="Canonical" HREF=" rye?a=1&amp;b=2 "><link rel=canonical href="">
    <link rel=alternate hreflang=de href=/de/roggen><link rel=alternate href=/feed>
    <meta http-equiv=Refresh content="0; url=/new">
    <meta name=robots content=nofollow><META NAME="Robots" CONTENT="noarchive , NONE ">
    """)
  expect markup == Markup {
    title: "Rye & spelt",
    language: "en",
    base: "/posts/",
    canonicals: ["rye?a=1&b=2"],
    refresh: "0; url=/new",
    alternates: [Alternate { language: "de", link: "/de/roggen" }],
    robots: ["nofollow", "noarchive , NONE "],
  }
}

test "declarations that aren't the page's own are left out" {
  saved = each(
    "<div><link rel=canonical href=/spam></div>",
    "<a rel=canonical href=/spam></a>",
    "<!-- <link rel=canonical href=/old> -->",
    "<noscript><meta http-equiv=refresh content='0;url=/no-js'></noscript>",
    "<svg><title>Logo</title></svg>",
  )
  markup = Reader.parse(saved)
  expect Markup { ..markup, dropped: [] } == Markup {}
  expect dropped_sizes(markup) == if saved.contains("Logo") { [4] } else { [] }
}

test "a language may be declared as XHTML does, and a translation by an ordinary link" {
  markup =
    Reader.parse("<html xml:lang=en><nav><a rel=alternate hreflang=de href=/de>Deutsch</a></nav>")
  expect Markup { ..markup, dropped: [] }
    == Markup { language: "en", alternates: [Alternate { language: "de", link: "/de" }] }
  expect dropped_sizes(markup) == [7]
}

test "text is split at blocks, and not at inline tags" {
  expect texts("<h1>Rye</h1><p>Sour<b>dough</b><br>is\n slow<p>Wait<script>go()</script>")
    == ["Rye", "Sourdough is slow", "Wait"]
}

test "the frame around the content is dropped" {
  expect texts("<header>Blog</header><p>Post<div class='col sidebar'><p>Me</div>") == ["Post"]
  expect texts("Cookies<div role=main>Post</div>") == ["Post"]
  expect texts("Cookies<main>Post<nav>Next</nav></main>Legal") == ["Post"]
  expect texts("<article><header>Rye</header>Post</article>") == ["Rye", "Post"]
}

test "a header is the site's unless it's inside the content" {
  post = "<div><header>Rye</header>Post"
  entry = each("<main>", "<article>", "<section>", "<div class=post>", "<li class='old entry'>")
  expect texts(entry + post) == ["Rye", "Post"]
  expect texts(each("<div id=page>", "<div class=wrapper>", "<section></section>") + post)
    == ["Post"]
  expect texts("{entry}<header class=site-header>Blog</header>Post") == ["Post"]
}

test "readers' comments are dropped under each of their names, wherever it's given" {
  name = each("comments", "commentlist", "comment-list", "comments-area", "CommentList")
  label = each("id={name}", "class={name}", "class='wide {name}'")
  tag = each("ol", "div", "section")
  expect texts("<p>Post<{tag} {label}><li class=comment>Thanks<li>Me too</{tag}><p>End")
    == ["Post", "End"]
  expect texts("<{tag} {label}><main>Post</main></{tag}>") == ["Post"]
  expect texts("<h2 {label}>Replies</h2><{tag} class='post {name}'>Post</{tag}>")
    == ["Replies", "Post"]
}

test "a forum's thread of comments is its text" {
  expect texts("<div class=comment>Why?</div><div id=comment>Because</div>") == ["Why?", "Because"]
}

test "readers' comments don't count against a print view" {
  comments = """
    <ol class="commentlist"><li>I tried this on Sunday with dark flour from our mill and the middle
    came out gummy, perhaps since my oven runs cold. My grandmother always added a boiled potato and
    some treacle, which kept her loaves moist through the winter. Could fennel replace caraway for
    children who pick every seed out of their sandwiches at school?</li></ol>
    """
  expect outline([at("/rye", rye() + comments), at("/rye/print", canonical("/rye") + rye())]) == [
    "https://crumb.example/rye",
    "  - each of its aliases names an address other than its own",
    "  alias https://crumb.example/rye/print",
    "    - names https://crumb.example/rye as canonical, and shares 100% of the text",
  ]
}

test "a frame doesn't take the content with it" {
  expect texts("<div><button>Menu</div>Post<button>Like</button>") == ["Menu", "Post"]
  expect texts("<div><nav>Home<p>Post</div>") == ["Home", "Post"]
  expect texts("<div class=sidebar><main>Post</main></div>") == ["Post"]
  expect texts("<div class='page sidebar'>Post</div>") == ["Post"]
  expect texts("<h1 id=comments>Comments</h1>") == ["Comments"]
}

test "repeated entries share a place, and columns don't" {
  entries = Reader.parse("<div id=post-1><p>a<p>b</div><div id=post-2><p>c</div>").blocks
  expect entries.size == 3 and entries.all(block => block.place == entries[0].place)
  columns = Reader.parse("<table><tr><td>a<td>b</table>").blocks
  expect columns[0].place != columns[1].place
}

test "blocks know their heading level and outermost article" {
  saved = "a<article><h2>b</h2><article>c</article></article><article>d</article>"
  blocks = Reader.parse(saved).blocks
  expect blocks.map(block => block.heading) == [none, 2, none, none]
  expect blocks.map(block => block.article) == [none, 1, 1, 3]
}

test "pages are read in their own encoding" {
  expect texts("<meta charset=latin1>café") == ["café"]
  expect texts(concat(["café", [0xc3]])) == ["café"]
  expect texts(concat(["<meta charset='koi8-r'>", [0xc4, 0xc1]])) == ["да"]
  expect texts([0xff, 0xfe, 0xe9, 0]) == ["é"]
  declared = each("", "<meta charset=runes>", "<meta charset=utf-16>", "<meta charset=hex>")
  expect texts(concat([declared, "caf", [0xe9], "s"])) == ["cafés"]
}

test "broken markup is read as far as it goes" {
  expect texts("a<![odd]>b</p></div>") == ["ab"]
  expect texts("<p>1 < 2" + "<a ".repeat(50_000)) == ["1 < 2"]
}

test "a damaged page can still be read" (position: u16, new_byte: u8?) {
  var saved = copy "<!doctype html><title>é</title><!--c--><main><p id='a'>&#233;</main>".bytes
  at = Int(position) % saved.size
  if new_byte is some(byte) { saved[at] = byte } else { saved.truncate(at) }
  _ = Reader.parse(saved)
}

test "every kind of link keeps its query, whether or not its ampersands are escaped" {
  query = "?p=1&" + each("reg", "copy", "sect", "amp", "lt", "not", "x") + each("=2", "ion=2", "3")
  link = query.replace("&", each("&", "&amp;", "&#38;"))
  markup = Reader.parse("""
    <base href="{link}"><link rel=canonical href='{link}'/><a rel=alternate hreflang=de href={link}>
    <meta http-equiv=refresh content="0;{link}">
    """)
  expect markup == Markup {
    base: query,
    canonicals: [query],
    refresh: "0;{query}",
    alternates: [Alternate { language: "de", link: query }],
  }
}

test "a comment that never ends takes the rest of the page" {
  expect texts("Post" + "<!--x>".repeat(3)) == ["Post"]
}

test "a comment ends where it does in a browser" {
  comment = each("<!-->", "<!--->", "<!---->", "<!--x--!>", "<!-- <p>x -- > y --->")
  expect texts("a{comment}b{each("", "<!--c-->")}") == ["ab"]
}

test "a heading is one whatever wraps its text, unless it was left open" {
  (level, tag) = (each(1..=6), each("a", "span", "div", "p", "center"))
  (start, end) = ("<h{level}><{tag}>Rye</{tag}>", "</h{level}>")
  blocks = Reader.parse("{start}{end}<div>Post</div>").blocks
  expect blocks.size == 2 and blocks[0].heading == level and blocks[1].heading is none
  expect Reader.parse("{start}<div>Post</div>").blocks[1].heading is none
}

test "a page is read as if it had no main element, if that's empty and a heading is next" {
  (before, main, after) = each(
    ("Crumb<p>", "<main></main>", ""),
    ("", "<main/>", "<script>go()</script><img src=rye.jpg>"),
    ("", "<p role=main>", ""),
    ("", "<main></main><main>&nbsp;</main>", ""),
    ("<header>Crumb", "<main></main>", "</header>"),
  )
  rest = after + each("<h1>Rye</h1>", "<article><h3><div>Rye</div></h3>") + "Post<nav>Next</nav>"
  expect Reader.parse(before + main + rest) == Reader.parse(before + rest)
}

test "any other main element hides the rest" {
  expect texts("<h1>Crumb</h1><main>" + each("", "</main>", "</main>Cookies<h2>About</h2>")) == []
  expect texts("<main></main><h1>Crumb</h1><main><img src=rye.jpg></main>") == []
  expect texts("<main></main><h1>Crumb</h1><main>Post</main>") == ["Post"]
  expect texts("<h1 role=main>Rye</h1><h2>About</h2>") == ["Rye"]
}

// These are HTML's elements for a browser that lacks a feature, and the others whose content is
// never shown as part of the page.
test "nothing inside an element that browsers don't show is the page's own" {
  tag = each("noscript", "noframes", "noembed", "iframe", "template", "script", "style")
  inside = each(
    "Get a better browser",
    "<body lang=de><h1>Sorry</h1><p>Get a better browser</p></body>",
    "<main>Sorry</main>",
    "<title>Sorry</title>",
    "<base href=/plain/>",
    "<link rel=canonical href=/plain>",
    "<link rel=alternate hreflang=de href=/de>",
    "<meta http-equiv=refresh content='0;url=/plain'>",
    "<meta name=robots content=noindex>",
  )
  hidden = "<{each(tag, tag.upper_ascii())}>{inside}</{tag}>"
  (before, after) =
    each(("", "<p>Post"), ("<p>Post", ""), ("<frameset><frame src=a>", "</frameset>"))
  expect Markup { ..Reader.parse(before + hidden + after), dropped: [] }
    == Reader.parse(before + after)
}

test "two sites that use frames aren't copies of each other" {
  pages = [("ann", "Ann's trains", "trains"), ("bob", "Bob's bees", "bees")].map(
    ((host, title, frame)) => {
      saved(
        "https://{host}.example/",
        """
          <title>{title}</title><frameset><frame src="{frame}.html"><noframes><body><p>This page uses
          frames, but your browser doesn't support them.</p></body></noframes></frameset>
          """,
      )
    }
  )
  expect outline(pages)
    == ["https://ann.example/", "  - the only copy", "https://bob.example/", "  - the only copy"]
}
