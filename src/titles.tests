import ./samples { content_of }

test "headlines differ only if neither page shows the other's" {
  post = content_of("<h1>Release 1</h1>")
  expect have_different_headlines(post, content_of("<h1>Release 12</h1><p>After Release 1"))
  same = content_of(each("<h1>Print: release 1</h1>", "<h1>News</h1><h2>Release 1</h2>", "<p>Hi"))
  expect not have_different_headlines(post, same) and not have_different_headlines(same, post)
}

test "a headline that extends another is a different one" {
  sequel = content_of("<title>Rye, part 2</title><h1>Rye, part 2</h1>")
  expect have_different_headlines(sequel, content_of("<title>Rye</title><h1>Rye</h1>"))
}

test "a headline may be in the title alone" {
  mirror = content_of("<title>Rye</title><h1>Planet Bread</h1><b>Rye</b>")
  expect not have_different_headlines(mirror, content_of("<h1>Print view</h1><h2>Rye</h2>"))
}
