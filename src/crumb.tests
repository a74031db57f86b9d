// Whole reports on a small baking blog, in its own words.
import ./crawl { SavedPage }
import ./samples { alternate, canonical, outline, saved }

pub const rye_text = """
  <p>Rye flour holds more water than wheat and builds almost no gluten, so the dough stays sticky
  however long you work it. Feed the starter the night before and leave it somewhere warm until it
  smells sour and has doubled. In the morning stir in flour, salt, caraway and enough warm water to
  make a thick paste. Scrape this into a greased tin, smooth the top with a wet spoon, and wait
  until small holes open across the surface. Bake for an hour, starting hot and then lowering the
  heat. Wrap the loaf in a cloth and leave it uncut for a whole day, because the crumb needs that
  time to set. It keeps for two weeks and tastes best sliced thin with cold butter.</p>
  """

pub const oats_text = """
  <p>Toast the oats in a dry pan until they smell nutty, then add milk and a pinch of salt and stir
  over low heat for ten minutes.</p>
  """

const spelt_text = """
  <p>Spelt dough rises quickly and tears easily, so knead it briefly, watch it closely and bake it
  before it has quite doubled in size.</p>
  """

pub const lino_text = """
  <p>Warm the block on a radiator so that it cuts cleanly, and always push the gouge away from your
  other hand. Roll the ink out thin until it hisses, cover the block evenly, and lay the paper down
  in one movement. Rub the back with a wooden spoon, lift one corner to check, and hang each sheet
  up for three days to dry.</p>
  """

pub const walk_text = """
  <p>We left the village before dawn and followed the river up to the old mill, where the path turns
  steeply into the beech wood. Mist lay in the valley until nine. From the top we could see both
  lakes and the first snow on the far ridge, and we ate our lunch behind the cairn, out of the
  wind.</p>
  """

const dark_rye_text = """
  Mix coarse rye flour with warm water and a spoon of starter, then leave the bowl covered
  overnight. In the morning add salt, caraway and more flour until the paste is stiff. Press it into
  a greased tin, wait for cracks to open across the top, and bake for one hour. Wrap the loaf in
  linen and resist cutting it before tomorrow.
  """

pub const long_dark_rye_text = """
  {dark_rye_text} The crumb should be dark, close and slightly damp,
  with a sour smell that fades after a day or two. If the middle is gummy, your oven was too cool or
  the dough stood for too long. Thin slices keep well in the freezer, and toast straight from
  frozen. We eat ours with smoked fish, pickled beetroot and far too much butter, usually standing
  at the kitchen counter while the kettle boils. Any stale heel can be dried, ground up and soaked,
  then stirred into the next batch to deepen its colour. Bakers along the Baltic coast have done
  this for centuries, partly from thrift and partly because nothing else gives quite the same taste.
  Start with a small tin, keep notes on every attempt, and expect the third loaf to be the first
  good one.
  """

pub const dark_rye = "<title>Sour rye</title><h1>Sour rye</h1><p>{dark_rye_text}</p>"

pub const porridge = """
  <title>Porridge</title><h1>Porridge</h1><p>Toast a cup of rolled oats in a dry pan until they
  smell of biscuits. Pour on three cups of milk, drop in a pinch of salt, and stir slowly with a
  wooden stick while it thickens. Take the pot off the heat after eight minutes, let it stand under
  a lid, and serve with cold cream and dark sugar.</p>
  """

pub const spelt_loaf = """
  <title>Spelt</title><h1>Spelt</h1><p>Spelt dough tears easily, so fold it gently and give it less
  time than wheat would need. Use a little honey, keep the water cool, and shape a tight round as
  soon as bubbles appear. A heavy iron pot holds in the steam and stops the loaf from spreading
  flat. Lift the cover halfway through to brown its crust.</p>
  """

pub fn release(version: Int) -> Text {
  """
    <title>Version {version} is out</title><header><h1>Version {version} is out</h1></header><p>A
    new version of the starter diary is ready to download from the usual place. Before you upgrade,
    close the program and make a copy of your feeding records. Unpack the archive over the old
    folder, start it again, and check that every jar is still listed. If anything looks wrong, write
    to the mailing list and attach the log.</p>
    """
}

pub fn as_entry(post: Str) -> Text {
  body = post.cut_text("</title>").1 else panic("a post has a title")
  body.replace("h1>", "h2>")
}

pub fn may_archive() -> Text { "{titled("May 2024")}<h2>Sour rye</h2>{rye_text}" }

pub fn titled(headline: Str) -> Text { "<title>{headline} - Crumb</title><h1>{headline}</h1>" }

pub fn rye() -> Text { titled("Sour rye") + rye_text }

fn teasers(tag: Str) -> Text {
  "<{tag}>Porridge</{tag}><p>Toast the oats in a dry pan until they smell</p>"
    + "<{tag}>Quick spelt</{tag}><p>Spelt dough rises quickly and tears easily, so knead it</p>"
}

pub fn at(path: Str, html: Str) -> SavedPage { saved("https://crumb.example{path}", html) }

fn short_posts() -> List<SavedPage> {
  [at("/oats", titled("Porridge") + oats_text), at("/spelt", titled("Quick spelt") + spelt_text)]
}

test "a post that ends with teasers keeps its print view" {
  pages = [at("/rye", rye() + teasers("h3")), at("/rye/print", canonical("/rye") + rye())]
  expect outline(short_posts() + pages) == [
    "https://crumb.example/oats",
    "  - the only copy",
    "https://crumb.example/rye",
    "  - each of its aliases names an address other than its own",
    "  alias https://crumb.example/rye/print",
    "    - names https://crumb.example/rye as canonical, and shares 84% of the text",
    "https://crumb.example/spelt",
    "  - the only copy",
  ]
}

test "a post that ends with teasers gets its mirror, and not a tag page with the same text" {
  pages = [
    at("/rye", rye() + teasers("h3")),
    saved("https://mirror.example/rye", rye()),
    at("/tag/bread", "{titled("Bread")}<h2>Sour rye</h2>{rye_text}{teasers("h2")}"),
  ]
  expect outline(short_posts() + pages) == [
    "https://crumb.example/oats",
    "  - the only copy",
    "https://crumb.example/rye",
    "  - looks least like a print view, a tag page or a mirror",
    "  alias https://mirror.example/rye",
    "    - shares 84% of the text with https://crumb.example/rye",
    "https://crumb.example/spelt",
    "  - the only copy",
    "https://crumb.example/tag/bread",
    "  - the only copy",
    "  - kept apart from the posts that it quotes: https://crumb.example/oats, "
      + "https://crumb.example/rye, https://crumb.example/spelt",
  ]
}

test "a month's archive doesn't take the address of its one post" {
  expect outline([at("/2024/05/", may_archive()), at("/2024/05/rye", rye())]) == [
    "https://crumb.example/2024/05/rye",
    "  - is the post's own page, and not a list that shows it",
    "  alias https://crumb.example/2024/05/",
    "    - shares 98% of the text with https://crumb.example/2024/05/rye",
  ]
}

test "nor does a front page or a tag page that names itself as canonical" {
  entry = "<h2>Sour rye</h2>{rye_text}"
  expect outline([
    at("/", "<title>Crumb</title>{canonical("/")}{entry}"),
    at("/rye", rye()),
    at("/tag/bread", canonical("/tag/bread") + titled("Bread") + entry),
  ])
    == [
      "https://crumb.example/rye",
      "  - is the post's own page, and not a list that shows it",
      "  alias https://crumb.example/",
      "    - shares 100% of the text with https://crumb.example/rye",
      "  alias https://crumb.example/tag/bread",
      "    - shares 99% of the text with https://crumb.example/rye",
    ]
}

test "a post doesn't lose to a print view that has a better title" {
  pages = [at("/rye", "<title>Crumb</title><h1>Sour rye</h1>{rye_text}"), at("/rye/print", rye())]
  expect outline(pages) == [
    "https://crumb.example/rye",
    "  - looks least like a print view, a tag page or a mirror",
    "  alias https://crumb.example/rye/print",
    "    - shares 100% of the text with https://crumb.example/rye",
  ]
}

test "readers' comments don't count against a print view" {
  comments = """
    <ol class="commentlist"><li>I tried this on Sunday with dark flour from our mill and the middle
    came out gummy, perhaps since my oven runs cold. My grandmother always added a boiled potato and
    some treacle, which kept her loaves moist through the winter. Could fennel replace caraway for
    children who pick every seed out of their sandwiches at school?</li></ol>
    """
  expect outline([at("/rye", rye() + comments), at("/rye/print", canonical("/rye") + rye())]) == [
    "https://crumb.example/rye",
    "  - each of its aliases names an address other than its own",
    "  alias https://crumb.example/rye/print",
    "    - names https://crumb.example/rye as canonical, and shares 100% of the text",
  ]
}

test "a print view with its post's teasers needs no headline in its title" {
  body = rye_text + teasers("h3")
  pages = [
    at("/rye", titled("Sour rye") + body),
    at("/rye/print", "{canonical("/rye")}<title>Print view</title><h1>Sour rye</h1>{body}"),
    at("/tag/bread", "<title>Bread - Crumb</title><h2>Sour rye</h2>{body}"),
  ]
  expect outline(short_posts() + pages) == [
    "https://crumb.example/oats",
    "  - the only copy",
    "https://crumb.example/rye",
    "  - each of its aliases names an address other than its own",
    "  alias https://crumb.example/rye/print",
    "    - names https://crumb.example/rye as canonical, and shares 100% of the text",
    "https://crumb.example/spelt",
    "  - the only copy",
    "https://crumb.example/tag/bread",
    "  - the only copy",
    "  - kept apart from the posts that it quotes: https://crumb.example/oats, "
      + "https://crumb.example/rye, https://crumb.example/spelt",
  ]
}

test "an archive doesn't take the address of a post about a print" {
  pages = [
    at("/2024/05/", "{titled("May 2024")}<h2>Lino print</h2>{lino_text}"),
    at("/2024/05/lino-print", titled("Lino print") + lino_text),
    at("/2024/06/rye.html", titled("Rye") + rye_text),
    at("/rye-print", titled("Rye") + rye_text),
  ]
  expect outline(pages) == [
    "https://crumb.example/2024/05/lino-print",
    "  - is the post's own page, and not a list that shows it",
    "  alias https://crumb.example/2024/05/",
    "    - shares 96% of the text with https://crumb.example/2024/05/lino-print",
    "https://crumb.example/2024/06/rye.html",
    "  - looks least like a print view, a tag page or a mirror",
    "  alias https://crumb.example/rye-print",
    "    - shares 100% of the text with https://crumb.example/2024/06/rye.html",
  ]
}

fn american_rye() -> Text { rye().replace("greased tin", "greased pan") }

test "a print view with its post's hreflang links and no lang isn't a translation of it" {
  links = alternate("en-GB", "/gb/rye") + alternate("en-US", "/us/rye")
  pages = [
    at("/gb/rye", "<html lang=en-GB>{links}{rye()}"),
    at("/us/rye", "<html lang=en-US>{links}{american_rye()}"),
    at("/gb/rye/print", "<html>{links}{canonical("/gb/rye")}{rye()}"),
  ]
  expect outline(pages) == [
    "https://crumb.example/gb/rye",
    "  - each of its aliases names an address other than its own",
    "  - kept apart from its translations: https://crumb.example/us/rye",
    "  alias https://crumb.example/gb/rye/print",
    "    - names https://crumb.example/gb/rye as canonical, and shares 100% of the text",
    "    - kept apart from its translations: https://crumb.example/us/rye",
    "https://crumb.example/us/rye",
    "  - the only copy",
    "  - kept apart from its translations: https://crumb.example/gb/rye, "
      + "https://crumb.example/gb/rye/print",
  ]
}

test "editions that declare their language on the body stay apart" {
  pages = [
    at("/gb/rye", "<html><body lang=en-GB>{rye()}"),
    at("/us/rye", "<html>{canonical("/gb/rye")}<body lang=en-US>{american_rye()}"),
  ]
  expect outline(pages) == [
    "https://crumb.example/gb/rye",
    "  - the only copy",
    "https://crumb.example/us/rye",
    "  - the only copy",
    "  - its canonical link was not followed: "
      + "https://crumb.example/gb/rye is declared to be in another language",
  ]
}

test "two sites that use frames aren't copies of each other" {
  pages = [("ann", "Ann's trains", "trains"), ("bob", "Bob's bees", "bees")].map(
    ((host, title, frame)) => {
      saved(
        "https://{host}.example/",
        """
          <title>{title}</title><frameset><frame src="{frame}.html"><noframes><body><p>This page uses
          frames, but your browser doesn't support them.</p></body></noframes></frameset>
          """,
      )
    }
  )
  expect outline(pages)
    == ["https://ann.example/", "  - the only copy", "https://bob.example/", "  - the only copy"]
}
