import ./crawl { SavedPage }
import ./crumb { at, lino_text, oats_text, rye_text, walk_text }
import ./layouts { Site }
import ./sameness { Difference }
import ./samples { addresses, canonical, compare, outline, prose, refresh, results, saved }

fn titled(name: Str) -> Text { "<title>{name}</title><h1>{name}</h1>" }

fn sidebar(html: Str) -> Text { "<div class='layout sidebar'>{html}</div>" }

test "posts that were dropped as sidebars aren't merged on what's left" {
  left = each("", "<h3>Cookies</h3>") + prose("cookie", 15)
  rye = sidebar(titled("Rye") + prose("rye")) + left
  other = sidebar(titled(each("Oat", "Rye, part 2")) + prose("oat")) + left
  expect compare(rye, other, is_claimed: true) == :dropped_text
  expect compare(rye, rye, is_claimed: false) is none
}

test "nor are posts that were dropped as templates, beside changing adverts" {
  pages = ["rye", "oat"].flat_map(topic => {
    ["a", "b", "c"].map(advert => {
      post = canonical("//rye.example/?a") + titled(topic) + prose(topic)
      saved("//{topic}.example/?{advert}", "{post}<div>{prose(advert, 15)}</div>")
    })
  })

  expect not results(pages).any(line => line.contains("rye") and line.contains("oat"))
}

test "a dropped heading counts only if it's in the title, and took over 30% of the page with it" {
  post = "<p>{"abcdef ".repeat(9)}abcdefg</p>"  // It has 70 characters.
  (around, more, expected) = each(
    ("<title>A, B</title>", 30, some(Difference.dropped_text)),
    ("<title>A, B</title><main>", 30, some(Difference.dropped_text)),
    ("<title>A, B</title>", 29, none),
    ("<title>A</title>", 30, none),
    ("<title>A, B</title><main>{post}</main>", 300, none),
  )
  pages = ["A", "B"].map(name => around + sidebar("<h1>{name}</h1>{"x".repeat(more)}") + post)
  expect compare(pages[0], pages[1], is_claimed: false) == expected
}

test "a mirror still joins a post, though each site's long sidebar has its name" {
  pages = [("crumb", "<h2>Rye</h2>"), ("planet", each("<h2>Rye</h2>", ""))].map(
    ((site, heading)) => {
      saved("//{site}.example/", sidebar(titled(site) + prose(site)) + heading + prose("rye"))
    }
  )

  expect results(pages) == ["//crumb.example/ //planet.example/"]
}

test "a dropped heading doesn't count against a page that shows it" {
  (first, second) = (sidebar(titled("A") + prose("a")), sidebar(titled("B") + prose("b")))
  expect compare(first + prose("rye"), "{second}<h1>A</h1>{prose("rye")}", is_claimed: false)
    is none
}

test "a careless claim doesn't merge a cafe's menus on their introduction" {
  pages = ["lunch", "dinner"].map(meal => {
    dishes = "<div class=menu>{prose(meal, 200)}</div>"
    saved("/{meal}", canonical("/lunch") + titled(meal) + prose("welcome", 30) + dishes)
  })

  expect results(pages) == ["/dinner", "/lunch"]
}

test "dropped text counts only if both pages have much of their own, and their names differ" {
  post = titled("A") + sidebar(prose("a")) + prose("rye")
  (other, expected): (Text, Difference?) = each(
    (titled("B") + sidebar(prose("b")), :dropped_text),
    (titled("B") + sidebar(prose("a")), none),
    (titled("B") + sidebar(prose("b", 50)), none),
    (titled("A") + sidebar(prose("b")), none),
    ("{titled("B")}<h2>A</h2>{sidebar(prose("b"))}", none),
    ("{titled("B")}<script>{prose("b")}</script>", none),
  )
  expect compare(post, other + prose("rye"), is_claimed: true) == expected
}

// Each of these can be mistaken for a part of the layout.
table Wrapper | start: Str                     | end: Str {
  box         | "<div>"                        | "</div>"
  sidebar     | "<div class='layout sidebar'>" | "</div>"
  menu        | "<section id=menu>"            | "</section>"
  header      | "<header>"                     | "</header>"
}

// From three visits, or ten if it shares its site, a post is as widespread as a template.
data Revisited { site: Site, wrapper: Wrapper, visits: Int where 1 <= it <= 12, names_first: Bool }

test "different posts stay apart, though each visit found the same adverts beside them" (
  posts: [Revisited; 3],
) {
  var pages = List<SavedPage>()
  for n, post in posts {
    link = if post.names_first { canonical("//{posts[0].site.name}.example/0?0") } else { "" }
    own = "{post.wrapper.start}<h1>Post {n}</h1>{prose("post{n}x")}{post.wrapper.end}"
    for visit in 0..post.visits {
      html = "{link}<title>Post {n} - Crumb</title>{own}<div id=ad>{prose("ad{visit}x", 15)}</div>"
      pages.push(SavedPage {
        ..saved("//{post.site.name}.example/{n}?{visit}", html),
        listed_as: "{n}",
      })
    }
  }

  for document in samples.documents(pages) { expect Set.of(addresses(document)).size == 1 }
}

test "a site's posts with different names stay apart, wherever their text is" {
  (start, end) = each(
    ("<div class=menu>", "</div>"),
    ("<section id=comments>", "</section>"),
    ("<aside>", "</aside>"),
    ("<header>", "</header>"),
    ("<noscript>", "</noscript>"),
    ("<textarea>", "</textarea>"),
    ("<template>", "</template>"),
    ("<svg>", ""),
    ("</main>", ""),
  )
  tags: List<Text> = each(["title"], ["h1"], ["title", "h1"])
  link = each("", canonical("/rye"))
  pages = ["rye", "oat"].flat_map(topic => {
    name = tags.map(tag => "<{tag}>On {topic}</{tag}>").join("")
    html = "{link}<main>{name}{prose("welcome", 30)}{start}{prose(topic)}{end}"
    [saved("/{topic}", html), saved("/{topic}?again", html)]
  })

  expect samples.results(pages) == ["/oat /oat?again", "/rye /rye?again"]
}

test "a page that redirects is merged if it's a notice in a named layout, and not if it's a post" {
  wrapper = each(Wrapper.sidebar, :menu, :header)
  (name, word_count, says, is_merged) = each(
    ("Rye", 100, "", false),
    ("Rye", 100, "Back to top", false),
    ("Rye", 100, "We have moved", true),
    ("Rye", 20, "Click here", true),
    ("Crumb", 100, "Click here", true),
  )
  drafts: List<(Text, Text, Text)> = [
    ("/", "Crumb", prose("home")),
    ("/old", name, refresh("/") + says),
  ]
  pages = drafts.map(((link, heading, rest)) => {
    framed = "{wrapper.start}<h1>{heading}</h1>{prose(heading, word_count)}{wrapper.end}"
    saved(link, "<title>{heading}</title>{framed}{rest}")
  })

  expect samples.results(pages) == if is_merged { ["/ /old"] } else { ["/", "/old"] }
}

test "a long post that can't be compared isn't said to have too little text" {
  pages = [
    at("/note", "<title>Crumb</title><aside><h2>Crumb</h2>{lino_text}</aside>{rye_text}"),
    saved(
      "https://planet.example/note",
      "{canonical("https://crumb.example/note")}<title>Planet Bread</title>"
        + "<aside><h2>Planet Bread</h2>{walk_text}{oats_text}</aside>{rye_text}",
    ),
  ]
  expect outline(pages) == [
    "https://crumb.example/note",
    "  - the only copy",
    "https://planet.example/note",
    "  - the only copy",
    "  - its canonical link was not followed: "
      + "too much text was dropped to compare it with https://crumb.example/note",
  ]
}
