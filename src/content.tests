fn content_of(saved: Str) -> Content { Content.of(reader.Reader.parse(saved)) }

test "the headline is the heading that the title repeats" {
  page = content_of("<title>Rye at home | Crumb</title><h1>Crumb</h1><h2>Rye at home</h2><h3>Rye")
  expect page.headline == spelling("Rye at home")
}

test "otherwise it's the first heading at the top level" {
  expect content_of("<h3>Search</h3><h2>Rye</h2><h2>Spelt</h2>").headline == spelling("Rye")
  expect content_of("<title>Rye</title><h1>***</h1><p>Rye").headline is none
}

test "headlines differ only if neither page shows the other's" {
  post = content_of("<h1>Release 1</h1>")
  expect post.has_other_headline_than(content_of("<h1>Release 12</h1><p>After Release 1"))
  same = content_of(each("<h1>Print: release 1</h1>", "<h1>News</h1><h2>Release 1</h2>", "<p>Hi"))
  expect not post.has_other_headline_than(same) and not same.has_other_headline_than(post)
}

test "a headline that extends another is a different one" {
  sequel = content_of("<title>Rye, part 2</title><h1>Rye, part 2</h1>")
  expect sequel.has_other_headline_than(content_of("<title>Rye</title><h1>Rye</h1>"))
}

test "a headline may be in the title alone" {
  mirror = content_of("<title>Rye</title><h1>Planet Bread</h1><b>Rye</b>")
  expect not mirror.has_other_headline_than(content_of("<h1>Print view</h1><h2>Rye</h2>"))
}
