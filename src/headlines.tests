import ./samples { content_of }

test "the headline is the heading that the title repeats" {
  page = content_of("<title>Rye at home | Crumb</title><h1>Crumb</h1><h2>Rye at home</h2><h3>Rye")
  expect page.headline == spelling("Rye at home")
}

test "otherwise it's the first heading at the top level" {
  expect content_of("<h3>Search</h3><h2>Rye</h2><h2>Spelt</h2>").headline == spelling("Rye")
  expect content_of("<title>Rye</title><h1>***</h1><p>Rye").headline is none
}
