import ./samples

fn declared(html: Str) -> Declarations {
  ids = Map.of_pairs([(samples.saved("/posts/new", "").address, 7)])
  Declarations.of(samples.saved("/old", html), ids)
}

test "a refresh may be written in many ways" {
  written = each("0;url=/a?b=c", " 5 ; URL = '/a?b=c' ", "0.5, /a?b=c", "30 url=\"/a?b=c")
  expect refresh_link(written) == "/a?b=c"
}

test "a reload, a timeout or nonsense isn't a redirect" {
  expect refresh_link(each("", "5", "0;", "0;url=", "31;url=/a", "-1;url=/a", "soon;url=/a"))
    is none
  expect declared(samples.refresh("/old#top")).redirect is none
}

test "a refresh's link is part of what was written" (rest: Text) {
  written = each("", "0;", "0;url='") + rest
  if refresh_link(written) is some(link) { expect written.contains(link) }
}

test "links are resolved against the base, and looked up" {
  tags = ["new#top", "gone", "mailto:ann"].map(link => samples.canonical(link)).join("")
  expect declared("<base href=/posts/ >{tags}").canonicals == [
    Link { text: "https://blog.example/posts/new", page: 7 },
    Link { text: "https://blog.example/posts/gone", page: none },
    Link { text: "mailto:ann", page: none },
  ]
}

test "a notice redirects, and has no text of its own" {
  moved = samples.refresh("/posts/new")
  expect declared(moved + samples.prose("x", 9)).is_notice
  expect declared("{moved}Moved{samples.prose("x", 49)}").is_notice
  expect not declared(moved + samples.prose("x", 10)).is_notice
  expect not declared("{moved}Moved{samples.prose("x", 50)}").is_notice
  expect not declared("Moved").is_notice
}

test "a notice may say so by any form of redirect" {
  notice = samples.refresh("/posts/new") + samples.prose("x", 20)
  expect declared(
    notice + each("Redirect", "redirected.", "Redirecting…", "redirection", "redirects")
  ).is_notice
  expect not declared(notice + "Removed").is_notice
}

test "the words outside a main element count against a notice only if it has none" {
  moved = samples.refresh("/posts/new")
  expect declared("{moved}<main>Click here</main>{samples.prose("about")}").is_notice
  expect declared("{moved}<main></main>{"麦".repeat(50)}").is_notice
  expect not declared("{moved}<main></main>{"麦".repeat(51)}").is_notice
}

test "noindex and none count as any entry of any robots tag, whatever their case and spaces" {
  entry = each("noindex", "none", "NoIndex", " \tNONE\n")
  tag = samples.robots("{each("", "index,", "follow, ,")}{entry}{each("", ",", ", all")}")
  other = samples.robots("index")
  expect declared(each(tag, other + tag, tag + other, "<main><p>Rye{tag}</main>")).says_noindex
}

test "other entries don't say noindex" {
  content = each("", "nofollow, noimageindex", "max-image-preview: none", "noindex nofollow")
  expect not declared(samples.robots(content)).says_noindex
}

test "nor does a tag that's for a named robot, or isn't the page's own" {
  noindex = samples.robots("noindex")
  expect not declared(
    each(
      "<meta name=googlebot content=noindex>",
      "<meta name=robots><meta content=noindex>",
      "<a name=robots content=noindex>",
      "<!-- {noindex} -->",
      "<{each("noscript", "template", "textarea", "iframe", "svg", "script")}>{noindex}",
    )
  ).says_noindex
}
