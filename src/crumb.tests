// The pages of a small baking blog, in its own words, for the other tests.
import ./crawl { SavedPage }
import ./samples { saved }

pub const rye_text = """
  <p>Rye flour holds more water than wheat and builds almost no gluten, so the dough stays sticky
  however long you work it. Feed the starter the night before and leave it somewhere warm until it
  smells sour and has doubled. In the morning stir in flour, salt, caraway and enough warm water to
  make a thick paste. Scrape this into a greased tin, smooth the top with a wet spoon, and wait
  until small holes open across the surface. Bake for an hour, starting hot and then lowering the
  heat. Wrap the loaf in a cloth and leave it uncut for a whole day, because the crumb needs that
  time to set. It keeps for two weeks and tastes best sliced thin with cold butter.</p>
  """

pub const oats_text = """
  <p>Toast the oats in a dry pan until they smell nutty, then add milk and a pinch of salt and stir
  over low heat for ten minutes.</p>
  """

pub const lino_text = """
  <p>Warm the block on a radiator so that it cuts cleanly, and always push the gouge away from your
  other hand. Roll the ink out thin until it hisses, cover the block evenly, and lay the paper down
  in one movement. Rub the back with a wooden spoon, lift one corner to check, and hang each sheet
  up for three days to dry.</p>
  """

pub const walk_text = """
  <p>We left the village before dawn and followed the river up to the old mill, where the path turns
  steeply into the beech wood. Mist lay in the valley until nine. From the top we could see both
  lakes and the first snow on the far ridge, and we ate our lunch behind the cairn, out of the
  wind.</p>
  """

const dark_rye_text = """
  Mix coarse rye flour with warm water and a spoon of starter, then leave the bowl covered
  overnight. In the morning add salt, caraway and more flour until the paste is stiff. Press it into
  a greased tin, wait for cracks to open across the top, and bake for one hour. Wrap the loaf in
  linen and resist cutting it before tomorrow.
  """

pub const long_dark_rye_text = """
  {dark_rye_text} The crumb should be dark, close and slightly damp,
  with a sour smell that fades after a day or two. If the middle is gummy, your oven was too cool or
  the dough stood for too long. Thin slices keep well in the freezer, and toast straight from
  frozen. We eat ours with smoked fish, pickled beetroot and far too much butter, usually standing
  at the kitchen counter while the kettle boils. Any stale heel can be dried, ground up and soaked,
  then stirred into the next batch to deepen its colour. Bakers along the Baltic coast have done
  this for centuries, partly from thrift and partly because nothing else gives quite the same taste.
  Start with a small tin, keep notes on every attempt, and expect the third loaf to be the first
  good one.
  """

pub const dark_rye = "<title>Sour rye</title><h1>Sour rye</h1><p>{dark_rye_text}</p>"

pub const porridge = """
  <title>Porridge</title><h1>Porridge</h1><p>Toast a cup of rolled oats in a dry pan until they
  smell of biscuits. Pour on three cups of milk, drop in a pinch of salt, and stir slowly with a
  wooden stick while it thickens. Take the pot off the heat after eight minutes, let it stand under
  a lid, and serve with cold cream and dark sugar.</p>
  """

pub const spelt_loaf = """
  <title>Spelt</title><h1>Spelt</h1><p>Spelt dough tears easily, so fold it gently and give it less
  time than wheat would need. Use a little honey, keep the water cool, and shape a tight round as
  soon as bubbles appear. A heavy iron pot holds in the steam and stops the loaf from spreading
  flat. Lift the cover halfway through to brown its crust.</p>
  """

pub fn release(version: Int) -> Text {
  """
    <title>Version {version} is out</title><header><h1>Version {version} is out</h1></header><p>A
    new version of the starter diary is ready to download from the usual place. Before you upgrade,
    close the program and make a copy of your feeding records. Unpack the archive over the old
    folder, start it again, and check that every jar is still listed. If anything looks wrong, write
    to the mailing list and attach the log.</p>
    """
}

pub fn as_entry(post: Str) -> Text {
  body = post.cut_text("</title>").1 else panic("a post has a title")
  body.replace("h1>", "h2>")
}

pub fn may_archive() -> Text { "{titled("May 2024")}<h2>Sour rye</h2>{rye_text}" }

pub fn titled(headline: Str) -> Text { "<title>{headline} - Crumb</title><h1>{headline}</h1>" }

pub fn rye() -> Text { titled("Sour rye") + rye_text }

pub fn at(path: Str, html: Str) -> SavedPage { saved("https://crumb.example{path}", html) }
