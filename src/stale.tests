import ./samples { prose, refresh, report_on, saved }

fn complaints(ruled: [Text]) -> List<Text> {
  pages = [
    saved("/a/rye", prose("rye")),
    saved("/oat", prose("oat")),
    saved("/old", refresh("/oat")),
  ]
  report_on(pages, ruled).stale.map(stale => "{stale.line_number}: {stale.problem}")
}

test "a place is stale just if it covers no page" {
  expect complaints(["mirror /a", "original /a/rye", "original /old"]).is_empty()
  expect complaints(["mirror /o", "mirror /", "original /a/rye/print", "mirror /o"]) == [
    "1: blog.example/o covers no page",
    "3: blog.example/a/rye/print covers no page",
    "4: blog.example/o covers no page",
  ]
}
