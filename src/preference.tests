import ./samples { prose, reasons_for, results, saved }

test "each merit outweighs those after it" {
  (better, worse, merit) = each(
    ("http://blog.example/?post=12345", "/tag/rye", Merit.main_view),
    ("/how-to-print-it", "/print/print", Merit.main_view),
    ("http://blog.example/blueprint", "/?p=1", Merit.no_query),
    ("/rye-bread", "http://blog.example/rye", Merit.https),
    ("/rye", "/a/rye", Merit.shortest),
    ("/a", "/b", Merit.first),
  )
  pages = [saved(worse, prose("rye")), saved(better, prose("rye"))]
  expect results(pages) == ["{better} {worse}"]
  expect reasons_for(better, pages) == [merit.explanation]
}

test "a copy that names itself beats a better address that names nothing" {
  pages = [
    saved("/a", prose("rye")),
    saved("/a/print", samples.canonical("/a/print") + prose("rye")),
  ]
  expect results(pages) == ["/a/print /a"]
  expect reasons_for("/a/print", pages) == [Merit.most_named.explanation]
}
