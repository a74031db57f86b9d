// A list has a post's address only if a believed claim leads there.
import ./blogs { Topic }
import ./crawl { SavedPage }
import ./crumb { as_entry, at, dark_rye, may_archive, rye }
import ./samples { addresses, canonical, outline, prose, reasons_for, results, rye_archive, saved }

test "a post may give its address to an archive" {
  pages = [at("/2024/05/", may_archive()), at("/2024/05/rye", canonical("/2024/05/") + rye())]
  expect outline(pages) == [
    "https://crumb.example/2024/05/",
    "  - each of its aliases names an address other than its own",
    "  alias https://crumb.example/2024/05/rye",
    "    - names https://crumb.example/2024/05/ as canonical, and shares 98% of the text",
  ]
}

test "a post keeps its address from its archive, though a third page turned its link away" {
  link = canonical("https://hub.example/rye")
  pages = [
    saved("https://hub.example/rye", dark_rye),
    saved("https://a.example/rye", "<html lang=en-GB>{link}{dark_rye}"),
    at("/2024/05/rye", "<html lang=en-US>{link}{dark_rye}"),
    at("/2024/05/", "<html lang=en-US><title>May</title><h1>May</h1>{as_entry(dark_rye)}"),
  ]
  expect outline(pages) == [
    "https://crumb.example/2024/05/rye",
    "  - is the post's own page, and not a list that shows it",
    "  - its canonical link was not followed: https://a.example/rye is declared to be in another language",
    "  alias https://crumb.example/2024/05/",
    "    - shares 98% of the text with https://crumb.example/2024/05/rye",
    "https://hub.example/rye",
    "  - each of its aliases names an address other than its own",
    "  alias https://a.example/rye",
    "    - names https://hub.example/rye as canonical, and shares 100% of the text",
  ]
}

test "a list doesn't take the address of a post whose claim a ruling turned away" {
  post = "<title>Rye</title><h1>Rye</h1>"
  (link, ruled): (Text, List<Text>) = each(
    (canonical("//b.example/"), ["apart //a.example/ /may/rye"]),
    ("", ["apart //a.example/ /may/rye", "copy /may/rye //b.example/"]),
    ("<html lang=en>", ["copy /may/rye //b.example/"]),
  )
  pages = [
    saved("//a.example/", "<html lang=de>{canonical("//b.example/")}{post}{prose("rye", 76)}"),
    saved("//b.example/", post + prose("rye", 76)),
    saved("/may", rye_archive()),
    saved("/may/rye", link + post + prose("rye")),
  ]
  expect results(pages, ruled) == ["//b.example/ //a.example/", "/may/rye /may"]
  expect reasons_for("/may/rye", pages, ruled)[0]
    == "is the post's own page, and not a list that shows it"
  expect reasons_for("/may", pages, ruled) == ["shares 100% of the text with /may/rye"]
}

// The pages that show one post.
table Showing | link: Str           | title: Str | is_list: Bool {
  post        | "/2024/05/rye"      | "On rye"   | false
  month       | "/2024/05/"         | "May"      | true
  front       | "/"                 | "Crumb"    | true
  hub         | "//hub.example/rye" | "On rye"   | false
  rival       | "//a.example/rye"   | "On rye"   | false
}

type ClaimKind = link | redirect | ruling

data Claimant { target: Showing?, kind: ClaimKind, is_british: Bool? }

fn Claimant.page(self, showing: Showing) -> SavedPage {
  var head: Text = "<title>{showing.title}</title>"
  if @is_british is some(is_british) {
    head.add("<html lang=en-{if is_british { "GB" } else { "US" }}>")
  }

  if @target is some(target) {
    link = if target.link.starts_with("//") {
      "{target.link}"
    } else {
      "//blog.example{target.link}"
    }

    if @kind == :link { head.add(canonical(link)) }
    if @kind == :redirect { head.add(samples.refresh(link)) }
  }

  saved(showing.link, head + Topic.rye.entry(2, 60))
}

fn leads_to(claimants: [Claimant], start: Showing, end: Showing) -> Bool {
  var at = start
  for _ in Showing.all {
    at = claimants[Int(at)].target else return false
    if at == end { return true }
  }

  false
}

fn expect_no_list_wins_unnamed(claimants: [Claimant]) {
  pages = Showing.all.map(showing => claimants[Int(showing)].page(showing))
  ruled = Showing.all.filter_map(showing => {
    claimant = claimants[Int(showing)]
    target = try claimant.target
    if claimant.kind == :ruling and target != showing {
      "copy {showing.link} {target.link}"
    } else {
      none
    }
  })

  for document in samples.documents(pages, ruled) {
    members = Showing.all.filter(showing => addresses(document).has(showing.link))
    list = members.first_where(showing => showing.is_list and showing.link == document.address)
      else continue
    if members.has(:post) {
      expect members.any(showing => not showing.is_list and leads_to(claimants, showing, list))
    }
  }
}

test "a list has a post's address only if a copy's claims lead there, whatever each page claims" (
  claimants: [Claimant; 5],
) {
  expect_no_list_wins_unnamed(claimants)
}

// Generated claims are seldom turned away for the sake of a third page.
test "a list doesn't gain a post's address when the hub turns a claim away" {
  kind = each(ClaimKind.all)
  targets: [Showing?; 3] = [
    each(:hub, :month, :front),
    each(none, :hub, :front),
    each(none, :hub, :front),
  ]
  expect_no_list_wins_unnamed(
    targets.map(target => Claimant { target, kind, is_british: false }) + [
      Claimant { target: none, kind, is_british: none },
      Claimant { target: :hub, kind, is_british: true },
    ]
  )
}
