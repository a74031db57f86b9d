import ./samples { canonical, prose, refresh, results, saved }

test "a print view and a mirror are aliases of the post" {
  post = "<h1>Rye</h1>{prose("rye")}"
  expect results([
    saved("/rye", "<nav>{prose("menu")}</nav>{post}"),
    saved("/rye/print", "{post}<p>Printed on Friday"),
    saved("//mirror.example/rye", "<p>A mirror{post}"),
    saved("/spelt", prose("spelt")),
  ]) == ["/rye /rye/print //mirror.example/rye", "/spelt"]
}

test "a page that's like two documents joins the closer" {
  pages = [saved("/a", prose("x", 100)), saved("/b", prose("x", 130)), saved("/c", prose("x", 120))]
  expect results(pages) == ["/a", "/b /c"]
}

test "a confirmed claim chooses the address, however it looks" {
  pages = [saved("/a", canonical("/print?p=1") + prose("a", 75)), saved("/print?p=1", prose("a"))]
  expect results(pages + [saved("/b", prose("a"))]) == ["/print?p=1 /a /b"]
}

test "different pages that name one address stay apart" {
  tag = each(canonical("/"), canonical("/missing"), refresh("/"))
  pages = [saved("/", prose("home")), saved("/a", tag + prose("a")), saved("/b", tag + prose("b"))]
  expect results(pages) == ["/", "/a", "/b"]
}

test "a loop of claims ends at a page on the loop" {
  pages = [("/a", "/bb"), ("/bb", "/ccc"), ("/ccc", "/dddd"), ("/dddd", "/bb")]
  is_redirect = each(false, true)
  expect results(pages.map(((link, next)) => {
    saved(link, if is_redirect { refresh(next) } else { canonical(next) + prose("rye") })
  })) == ["/bb /a /ccc /dddd"]
}

test "a notice follows its target into another document" {
  expect results([
    saved("/a", refresh("/b")),
    saved("/b", refresh("/rye/print")),
    saved("/rye", prose("rye")),
    saved("/rye/print", prose("rye")),
  ]) == ["/rye /a /b /rye/print"]
}

test "form letters aren't merged through one that has no headline" {
  letters = ["a", "b"].map(name => saved("/{name}", "<h1>{name}</h1>{prose("form")}"))
  expect results(letters + [saved("/", prose("form"))]) == ["/ /a", "/b"]
}

test "a retitled copy doesn't keep out a print view" {
  post = "<h1>Rye</h1>{prose("rye")}"
  retitled = saved("/new", "{canonical("/rye")}<h1>Bread</h1>{prose("rye")}")
  expect results([saved("/rye", post), saved("/rye/print", post), retitled])
    == ["/rye /new /rye/print"]
}
