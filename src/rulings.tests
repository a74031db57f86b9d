fn complaint(text: Str) -> Text {
  _ = parse(text) catch e { return "{e.line_number}: {e.problem}" }
  ""
}

test "blank lines and comments are skipped, and spaces or tabs part the words" {
  text = "\u{feff}# Mine\r\n \t\r\n  #mirror\r\n\toriginal \t HTTP://A.example/%7Eann/ \r\n"
  expect parse(text) == [
    Line { number: 4, ruling: :standing(Place { site: "a.example", path: "/~ann" }, :original) },
  ]
  expect parse("").is_empty()
}

test "a wrong line is named, with its mistake" {
  (line, problem) = each(
    ("Original http://a", "expected original, mirror, copy or apart, and not Original"),
    ("unruled http://a", "expected original, mirror, copy or apart, and not unruled"),
    ("original", "expected one place"),
    ("mirror http://a http://b", "expected one place"),
    ("mirror http://a # A scraper", "expected one place"),
    ("mirror a.example", "a.example isn't a whole http or https address with no query"),
    ("original http://a/?p", "http://a/?p isn't a whole http or https address with no query"),
    ("copy http://a", "expected a page and its target"),
    ("copy http://a http://b http://c", "expected a page and its target"),
    ("copy http://a /b", "/b isn't a whole http or https address"),
    ("copy http://a HTTP://A:80/#top", "http://a/ is in the line twice"),
    ("apart http://a", "expected two or more pages"),
    ("apart http://a http://b ftp://c", "ftp://c isn't a whole http or https address"),
    ("apart http://a http://b http://a/", "http://a/ is in the line twice"),
  )
  expect complaint("# Mine\n\n{line}\nnonsense") == "3: {problem}"
}

test "a place can be ruled again in any spelling, but only the same way" {
  (kind, opposite) = each(("original", "mirror"), ("mirror", "original"))
  again = each("https://a/b", "http://a/b/", "HTTPS://A:443/c/../%62#top")
  expect complaint("{kind} https://a/b\n{kind} {again}\n{opposite} https://a/b/c") == ""
  expect complaint("{kind} https://a/b\n\n{opposite} {again}")
    == "3: an earlier line rules a/b the other way"
}

test "a page can be given its target again, but not another" {
  first = "copy http://a/b http://c\ncopy http://c http://a/b\ncopy https://a/b http://d"
  expect complaint("{first}\ncopy HTTP://A/%62 http://c/") == ""
  expect complaint("{first}\ncopy HTTP://A/%62 http://d/")
    == "4: an earlier line gives http://a/b another target"
}
