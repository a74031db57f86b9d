import ./samples { prose, results, saved }

test "a print view and a mirror are aliases of the post" {
  post = "<h1>Rye</h1>{prose("rye")}"
  expect results([
    saved("/rye", "<nav>{prose("menu")}</nav>{post}"),
    saved("/rye/print", "{post}<p>Printed on Friday"),
    saved("//mirror.example/rye", "<p>A mirror{post}"),
    saved("/spelt", prose("spelt")),
  ]) == ["/rye /rye/print //mirror.example/rye", "/spelt"]
}

test "short posts inside a long template stay apart" {
  pages = ["a", "b", "c"].map(name => saved(name, "{prose("about", 500)}<div>{prose(name, 20)}"))
  expect results(pages + [saved("a/print", prose("a", 20))]) == ["a a/print", "b", "c"]
}

test "a page that's like two documents joins the closer" {
  pages = [saved("/a", prose("x", 100)), saved("/b", prose("x", 130)), saved("/c", prose("x", 120))]
  expect results(pages) == ["/a", "/b /c"]
}
