import ./samples { canonical, prose, results, saved }

fn compare(first: Str, second: Str, is_claimed: Bool) -> Difference? {
  difference(page.examine([saved("/a", first), saved("/b", second)]).0, 0, 1, is_claimed)
}

// A text of 102 words has 100 phrases.
test "copies need 80% of their text in common, or 70% with a claim" {
  post = prose("rye", 102)
  expect compare(post, prose("rye", 82), is_claimed: false) is none
  expect compare(post, prose("rye", 81), is_claimed: false) == :text(79)
  expect compare(post, prose("rye", 72), is_claimed: true) is none
  expect compare(prose("rye", 71), post, is_claimed: true) == :text(69)
}

test "a new headline needs a claim, and 90% of the text" {
  post = "<h1>Old</h1>{prose("rye", 101)}"
  expect compare(post, "<h1>New</h1>{prose("rye", 101)}", is_claimed: false) == :headline(99)
  expect compare(post, "<h1>New</h1>{prose("rye", 92)}", is_claimed: true) is none
  expect compare(post, "<h1>New</h1>{prose("rye", 91)}", is_claimed: true) == :headline(89)
}

test "a few words need a claim and an exact match, and no words are never enough" {
  expect compare("My cat", "My cat", is_claimed: true) is none
  expect compare("My cat", "My cat", is_claimed: false) == :too_little_text
  expect compare(prose("cat", 9), prose("cat", 10), is_claimed: true) == :too_little_text
  expect compare("<img src=cat>", "<img src=dog>", is_claimed: true) == :too_little_text
}

fn titled(name: Str) -> Text { "<title>{name}</title><h1>{name}</h1>" }

fn sidebar(html: Str) -> Text { "<div class='layout sidebar'>{html}</div>" }

test "posts that were dropped as sidebars aren't merged on what's left" {
  left = each("", "<h3>Cookies</h3>") + prose("cookie", 15)
  rye = sidebar(titled("Rye") + prose("rye")) + left
  other = sidebar(titled(each("Oat", "Rye, part 2")) + prose("oat")) + left
  expect compare(rye, other, is_claimed: true) == :dropped_text
  expect compare(rye, rye, is_claimed: false) is none
}

test "nor are posts that were dropped as templates, beside changing adverts" {
  pages = ["rye", "oat"].flat_map(topic => {
    ["a", "b", "c"].map(advert => {
      post = canonical("//rye.example/?a") + titled(topic) + prose(topic)
      saved("//{topic}.example/?{advert}", "{post}<div>{prose(advert, 15)}</div>")
    })
  })

  expect not results(pages).any(line => line.contains("rye") and line.contains("oat"))
}

test "a dropped heading counts only if it's in the title, and took over 30% of the page with it" {
  post = "<p>{"abcdef ".repeat(9)}abcdefg</p>"  // It has 70 characters.
  (around, more, expected) = each(
    ("<title>A, B</title>", 30, some(Difference.dropped_text)),
    ("<title>A, B</title><main>", 30, some(Difference.dropped_text)),
    ("<title>A, B</title>", 29, none),
    ("<title>A</title>", 30, none),
    ("<title>A, B</title><main>{post}</main>", 300, none),
  )
  pages = ["A", "B"].map(name => around + sidebar("<h1>{name}</h1>{"x".repeat(more)}") + post)
  expect compare(pages[0], pages[1], is_claimed: false) == expected
}

test "a mirror still joins a post, though each site's long sidebar has its name" {
  pages = [("crumb", "<h2>Rye</h2>"), ("planet", each("<h2>Rye</h2>", ""))].map(
    ((site, heading)) => {
      saved("//{site}.example/", sidebar(titled(site) + prose(site)) + heading + prose("rye"))
    }
  )

  expect results(pages) == ["//crumb.example/ //planet.example/"]
}

test "a dropped heading doesn't count against a page that shows it" {
  (first, second) = (sidebar(titled("A") + prose("a")), sidebar(titled("B") + prose("b")))
  expect compare(first + prose("rye"), "{second}<h1>A</h1>{prose("rye")}", is_claimed: false)
    is none
}

test "a careless claim doesn't merge a cafe's menus on their introduction" {
  pages = ["lunch", "dinner"].map(meal => {
    dishes = "<div class=menu>{prose(meal, 200)}</div>"
    saved("/{meal}", canonical("/lunch") + titled(meal) + prose("welcome", 30) + dishes)
  })

  expect results(pages) == ["/dinner", "/lunch"]
}

test "dropped text counts only if both pages have much of their own, and their names differ" {
  post = titled("A") + sidebar(prose("a")) + prose("rye")
  (other, expected): (Text, Difference?) = each(
    (titled("B") + sidebar(prose("b")), :dropped_text),
    (titled("B") + sidebar(prose("a")), none),
    (titled("B") + sidebar(prose("b", 50)), none),
    (titled("A") + sidebar(prose("b")), none),
    ("{titled("B")}<h2>A</h2>{sidebar(prose("b"))}", none),
    ("{titled("B")}<script>{prose("b")}</script>", none),
  )
  expect compare(post, other + prose("rye"), is_claimed: true) == expected
}

test "short pages with different titles aren't merged through one that has none" {
  pages = [("/", ""), ("/oat", "Oat"), ("/rye", "Rye")].map(((link, title)) => {
    saved(link, "{canonical("/")}<title>{title}</title>{prose("caption", 20)}")
  })

  expect results(pages) == ["/ /oat", "/rye"]
}

test "short pages' titles are the reason only if nothing else is" {
  (rye, oat) = ("<title>Rye</title>", "<title>Oat</title>")
  expect compare(rye + prose("rye", 20), oat + prose("oat", 20), is_claimed: true) == :text(0)
  expect compare("{rye}Loading", "{oat}Loading", is_claimed: true) == :too_little_text
}
