// A list has a post's address only if a believed claim leads there.
import ./crumb { as_entry, at, dark_rye, may_archive, rye }
import ./samples { canonical, outline, prose, reasons_for, results, rye_archive, saved }

test "a post may give its address to an archive" {
  pages = [at("/2024/05/", may_archive()), at("/2024/05/rye", canonical("/2024/05/") + rye())]
  expect outline(pages) == [
    "https://crumb.example/2024/05/",
    "  - each of its aliases names an address other than its own",
    "  alias https://crumb.example/2024/05/rye",
    "    - names https://crumb.example/2024/05/ as canonical, and shares 98% of the text",
  ]
}

test "a post keeps its address from its archive, though a third page turned its link away" {
  link = canonical("https://hub.example/rye")
  pages = [
    saved("https://hub.example/rye", dark_rye),
    saved("https://a.example/rye", "<html lang=en-GB>{link}{dark_rye}"),
    at("/2024/05/rye", "<html lang=en-US>{link}{dark_rye}"),
    at("/2024/05/", "<html lang=en-US><title>May</title><h1>May</h1>{as_entry(dark_rye)}"),
  ]
  expect outline(pages) == [
    "https://crumb.example/2024/05/rye",
    "  - is the post's own page, and not a list that shows it",
    "  - its canonical link was not followed: https://a.example/rye is declared to be in another language",
    "  alias https://crumb.example/2024/05/",
    "    - shares 98% of the text with https://crumb.example/2024/05/rye",
    "https://hub.example/rye",
    "  - each of its aliases names an address other than its own",
    "  alias https://a.example/rye",
    "    - names https://hub.example/rye as canonical, and shares 100% of the text",
  ]
}

test "a list doesn't take the address of a post whose claim a ruling turned away" {
  post = "<title>Rye</title><h1>Rye</h1>"
  (link, ruled): (Text, List<Text>) = each(
    (canonical("//b.example/"), ["apart //a.example/ /may/rye"]),
    ("", ["apart //a.example/ /may/rye", "copy /may/rye //b.example/"]),
    ("<html lang=en>", ["copy /may/rye //b.example/"]),
  )
  pages = [
    saved("//a.example/", "<html lang=de>{canonical("//b.example/")}{post}{prose("rye", 76)}"),
    saved("//b.example/", post + prose("rye", 76)),
    saved("/may", rye_archive()),
    saved("/may/rye", link + post + prose("rye")),
  ]
  expect results(pages, ruled) == ["//b.example/ //a.example/", "/may/rye /may"]
  expect reasons_for("/may/rye", pages, ruled)[0]
    == "is the post's own page, and not a list that shows it"
  expect reasons_for("/may", pages, ruled) == ["shares 100% of the text with /may/rye"]
}
