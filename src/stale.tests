import ./crumb { at, release }
import ./samples { outline, prose, refresh, report_on, saved }

fn complaints(ruled: [Text]) -> List<Text> {
  pages = [
    saved("/a/rye", prose("rye")),
    saved("/oat", prose("oat")),
    saved("/old", refresh("/oat")),
  ]
  report_on(pages, ruled).stale.map(stale => "{stale.line_number}: {stale.problem}")
}

test "a place is stale just if it covers no page" {
  expect complaints(["mirror /a", "original /a/rye", "original /old"]).is_empty()
  expect complaints(["mirror /o", "mirror /", "original /a/rye/print", "mirror /o"]) == [
    "1: blog.example/o covers no page",
    "3: blog.example/a/rye/print covers no page",
    "4: blog.example/o covers no page",
  ]
}

test "a copy is stale if an address wasn't crawled, or its page is a notice" {
  expect complaints(["copy /oat /old", "copy /old /oat", "copy /a/rye /oat/", "copy /x /y"]) == [
    "2: https://blog.example/old is a notice, which has no text to compare",
    "3: https://blog.example/oat/ is not a page in the crawl",
    "4: https://blog.example/x is not a page in the crawl",
    "4: https://blog.example/y is not a page in the crawl",
  ]
}

test "each address of an apart line that wasn't crawled is named" {
  expect complaints(["apart /oat /old", "apart /x /oat /y"]) == [
    "2: https://blog.example/x is not a page in the crawl",
    "2: https://blog.example/y is not a page in the crawl",
  ]
}

test "the rest of the rulings hold when some are stale" {
  pages = [at("/v1", release(1)), at("/v2", release(2))]
  ruled: List<Text> = [
    "mirror https://gone.example/",
    "copy https://crumb.example/v1 https://crumb.example/v0",
    "apart https://crumb.example/v0 https://crumb.example/v1 https://crumb.example/v2",
    "apart https://crumb.example/v2 https://crumb.example/v1",
  ]
  expect samples.report_on(pages, ruled).stale.map(stale => stale.line_number) == [1, 2, 3]
  expect outline(pages, ruled) == [
    "https://crumb.example/v1",
    "  - the only copy",
    "  - kept apart by your rulings from: https://crumb.example/v2",
    "https://crumb.example/v2",
    "  - the only copy",
    "  - kept apart by your rulings from: https://crumb.example/v1",
  ]
}
