// Finds the text that a site puts around all its pages, where the markup doesn't label it. Left in,
// a long sidebar would make different posts look alike, and a post look unlike its print view.
import xxh
import ./content { telling_words }
import ./crawl { SavedPage }
import ./openings { Opening, openings_of }
import ./phrases { Word, words }
import ./reader { Block, Dropped, Markup }

// A post, its print view and a tag page give a post's text only two different settings.
const settings_needed = 3

// All the text at one place in a page. Places are compared whole, so a post isn't repeated by the
// tag pages that list it, where it shares its place with other posts.
data Passage { place: u32, hash: u64, word_count: Int }

pub fn remove(edit pages: [SavedPage]) {
  passages = pages.map(page => passages_of(page.markup.blocks))
  sites = List.filled_by(pages.size, id => id).group_by(id => pages[id].address.host)
  var templates = List.filled(pages.size, Set<Passage>())
  for _, ids in sites {
    template = find_template(ids.map(id => passages[id]))
    for id in ids {
      templates[id].extend(passages[id].filter(passage => template.has(passage)))
    }
  }

  extend_to_mirrors(edit templates, passages)
  for _, ids in sites {
    places = ids.map(id => Set.of(templates[id].map(passage => passage.place)))
    var posts = Set<Start>()
    for at, id in ids { posts.extend(starts_of(pages[id].markup.blocks, places[at])) }
    for at, id in ids { remove_places(edit pages[id].markup, places[at], posts) }
  }
}

// A mirror may have too few pages to show its template. So what's dropped beside a page's longest
// passage is dropped wherever else it's beside that passage.
fn extend_to_mirrors(edit templates: [Set<Passage>], pages: [List<Passage>]) {
  var dropped_beside = Map<Passage, Set<Passage>>()
  for id, page in pages {
    own_text = page.filter(passage => passage.is_telling() and not templates[id].has(passage))
    longest = own_text.max_by(passage => passage.word_count) else continue
    dropped_beside.get_or_insert(longest, Set()).add_all(templates[id])
  }

  for id, page in pages {
    for passage in page {
      dropped = dropped_beside.get(passage) else continue
      templates[id].extend(page.filter(other => dropped.has(other)))
    }
  }
}

// A post that most pages suggest has its headline on them all. That heading stays wherever it's
// above the post's first words, or a list of that post and another would pass for the other's copy.
fn remove_places(edit markup: Markup, places: Set<u32>, posts: Set<Start>) {
  text = markup.blocks.filter(block => places.has(block.place)).map(block => block.text).join("")
  var dropped = Dropped { hash: xxh.xxh64(text), char_count: text.char_count(), headings: [] }
  var blocks = replace(edit markup.blocks, [])
  blocks.retain(block => block.heading is not none or not places.has(block.place))
  for at, block in blocks {
    if not places.has(block.place) or starts_at(blocks, at).any(start => posts.has(start)) {
      markup.blocks.push(block)
    } else {
      dropped.headings.push(block.text)
    }
  }

  markup.dropped.push(dropped)
}

// A heading, and the first phrases of the text under it.
data Start { heading: List<Word>, opening: List<u64> }

// Returns how a page's own text may start, under each of its own headings above that.
fn starts_of(blocks: [Block], template: Set<u32>) -> List<Start> {
  own = blocks.filter(block => not template.has(block.place))
  text_at =
    own.find_where(block => block.heading is none and words(block.text).size >= telling_words)
  openings = openings_of(own)
  own[..(text_at else own.size)]
    .filter(block => block.heading is not none)
    .flat_map(heading => starts_under(heading, openings))
}

// Returns how the text between a heading and the next may start.
fn starts_at(blocks: [Block], heading_at: Int) -> List<Start> {
  rest = blocks[heading_at + 1..]
  end = rest.find_where(block => block.heading is not none) else rest.size
  starts_under(blocks[heading_at], openings_of(rest[..end]))
}

fn starts_under(heading: Block, openings: [Opening]) -> List<Start> {
  openings.map(opening => Start { heading: words(heading.text), opening: opening.phrases.hashes })
}

fn passages_of(blocks: [Block]) -> List<Passage> {
  blocks.group_by(block => block.place).map((place, here) => {
    text = here.map(block => block.text).join("\n")
    Passage { place, hash: xxh.xxh64(text), word_count: words(text).size }
  })
}

// A post that was crawled many times is widespread too, but only a template is found beside several
// different texts.
fn find_template(site: [List<Passage>]) -> Set<Passage> {
  distinct_pages = Set.of(site.filter(page => page.any(passage => passage.is_telling())))
  var page_counts = Map<Passage, Int>()
  for page in distinct_pages {
    for passage in page { page_counts.increment(passage) }
  }

  page_counts.retain((_, count) => is_widespread(count, distinct_pages.size))
  var settings = Map<Passage, Set<List<Passage>>>()
  for page in distinct_pages {
    own_text = page.filter(passage => passage.is_telling() and not page_counts.has(passage))
    if own_text.is_empty() { continue }
    for passage in page.filter(passage => page_counts.has(passage)) {
      edit seen = settings.get_or_insert(passage, Set())
      if seen.size < settings_needed { seen.add(own_text) }
    }
  }

  settings.retain((_, seen) => seen.size == settings_needed)
  Set.of(settings.keys())
}

fn Passage.is_telling(self) -> Bool { @word_count >= telling_words }

// A larger site may have several layouts, so there a smaller share is enough.
fn is_widespread(count: Int, site_size: Int) -> Bool {
  count * 2 > site_size or (count >= 10 and count * 4 >= site_size)
}
