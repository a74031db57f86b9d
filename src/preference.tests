import ./content { Content }
import ./samples { prose, reasons_for, results, saved }

test "each merit outweighs those after it" {
  (better, worse, merit) = each(
    ("http://blog.example/?post=12345", "/tag/rye", Merit.main_view),
    ("/how-to-print-it", "/print/print", Merit.main_view),
    ("http://blog.example/blueprint", "/?p=1", Merit.no_query),
    ("/rye-bread", "http://blog.example/rye", Merit.https),
    ("/rye", "/a/rye", Merit.shortest),
    ("/a", "/b", Merit.first),
  )
  pages = [saved(worse, prose("rye")), saved(better, prose("rye"))]
  expect results(pages) == ["{better} {worse}"]
  expect reasons_for(better, pages) == [merit.explanation]
}

test "a copy that names itself beats a better address that names nothing" {
  pages = [
    saved("/a", prose("rye")),
    saved("/a/print", samples.canonical("/a/print") + prose("rye")),
  ]
  expect results(pages) == ["/a/print /a"]
  expect reasons_for("/a/print", pages) == [Merit.most_named.explanation]
}

fn signs(link: Str, html: Str) -> Int {
  page = saved(link, html)
  count_signs_of_a_copy(page.address, Content.of(page.markup).names)
}

test signs {
  "/lino-print", "<h1>Lino print"              => 0
  "/lino-print", "<title>Lino print</title>"   => 1
  "/lino-print", "<h1>Lino</h1><h2>Lino print" => 1
  "/lino-print", "<h1>A lino print"            => 1
  "/lino-print-2", "<h1>Lino print"            => 1
  "/print-lino", "<h1>Lino print"              => 1
  "/blue-print", "<h1>Blueprint"               => 1
  "/lino-print/print", "<h1>Lino print"        => 2
  "/tag/lino-print?amp=/", "<h1>Lino print"    => 2
  "/?p=/lino-print", "<h1>Lino print"          => 1
  "/rye.print", "<h1>Rye"                      => 1
  "/rye/print", "<h1>Print</h1><h2>Rye"        => 1
  "/%FF-print", "<h1>Rye print"                => 1
  "//mirror.example/", "<h1>Mirror example"    => 1
}
