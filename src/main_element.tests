// A <main> element hides the rest of its page, unless it's only a skip link's target.
import ./blogs { Topic, post_words }
import ./crumb { at, lino_text, rye, rye_text, walk_text }
import ./samples { canonical, outline, prose, refresh, results, saved }

// What a main element holds, when it isn't the post.
table Filling | html: Str                 | is_empty: Bool {
  nothing     | ""                        | true
  blank       | " <!-- Skip to here --> " | true
  photo       | "<img src=rye.jpg>"       | false
  anchor      | "<a id=top></a>"          | false
  box         | "<div id=root></div>"     | false
  script      | "<script>go()</script>"   | false
  menu        | "<nav>Next</nav>"         | false
  ornament    | "* * *"                   | false
}

// A theme that puts a wordless main element before each post, or after it.
data Stray { filling: Filling, is_role: Bool, is_first: Bool, has_heading: Bool, has_menus: Bool }

fn Stray.around(self, topic: Topic, word_count: Size) -> Text {
  menu = if @has_menus { "<nav><h2>Menu</h2>{prose("menu")}</nav>" } else { "" }
  main = if @is_role {
    "<div role=main>{@filling.html}</div>"
  } else {
    "<main>{@filling.html}</main>"
  }

  post = if @has_heading { topic.entry(2, word_count - 2) } else { prose(topic.name, word_count) }
  menu + if @is_first { main + menu + post } else { post + main + menu }
}

fn Stray.is_skip_target(self) -> Bool { @filling.is_empty and @is_first and @has_heading }

test "a post that redirects joins no other, whatever main element is beside it" (theme: Stray) {
  word_count = each(50, 51, post_words)
  is_notice = word_count == 50 and not theme.is_skip_target()
  expect samples.results([
    saved("/oat", Topic.oat.entry(2, post_words)),
    saved("/rye", samples.refresh("/oat") + theme.around(:rye, word_count)),
  ]) == if is_notice { ["/oat /rye"] } else { ["/oat", "/rye"] }
}

test "a post keeps its print view just if a stray main element is a skip link's target" {
  theme = Stray {
    filling: each(Filling.all),
    is_role: each(false, true),
    is_first: each(false, true),
    has_heading: each(false, true),
    has_menus: each(false, true),
  }

  expect samples.results([
    saved("/rye", theme.around(:rye, post_words)),
    saved("/rye/print", canonical("/rye") + Topic.rye.entry(2, post_words)),
  ]) == if theme.is_skip_target() { ["/rye /rye/print"] } else { ["/rye", "/rye/print"] }
}

test "an empty main element doesn't hide a post, or make it a notice" {
  moved = "{refresh("/rye")}<title>Crumb</title>"
  pages = [
    at("/rye", "<div id=content role=main></div>{rye()}"),
    at("/rye/print", "{canonical("/rye")}<title>Sour rye</title><h1>Sour rye</h1>{rye_text}"),
    at("/lino", "{moved}<main> </main><h1>Cutting a block</h1>{lino_text}"),
    at("/walk", "{moved}<main><img src=ridge.jpg></main>{walk_text}"),
  ]
  expect outline(pages) == [
    "https://crumb.example/lino",
    "  - the only copy",
    "  - its redirect was not followed: "
      + "it shares only 0% of the text with https://crumb.example/rye",
    "https://crumb.example/rye",
    "  - each of its aliases names an address other than its own",
    "  alias https://crumb.example/rye/print",
    "    - names https://crumb.example/rye as canonical, and shares 100% of the text",
    "https://crumb.example/walk",
    "  - the only copy",
    "  - its redirect was not followed: "
      + "there is too little text to compare it with https://crumb.example/rye",
  ]
}

test "photos aren't merged by the text around their main element" {
  pages = ["/cat", "/dog"].map(link => saved(link, "{prose("about")}<main><img src={link}></main>"))
  expect results(pages) == ["/cat", "/dog"]
}
