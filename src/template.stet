// Finds the text that a site puts around all its pages, where the markup doesn't label it. Left in,
// a long sidebar would make different posts look alike, and a post look unlike its print view.
import xxh
import ./content { telling_words }
import ./crawl { SavedPage }
import ./phrases { words }
import ./reader { Block }

// A post, its print view and a tag page give a post's text only two different settings.
const settings_needed = 3

// All the text at one place in a page. Places are compared whole, so a post isn't repeated by the
// tag pages that list it, where it shares its place with other posts.
data Passage { place: u32, hash: u64, word_count: Int }

pub fn remove(edit pages: [SavedPage]) {
  sites = List.filled_by(pages.size, id => id).group_by(id => pages[id].address.host)
  for _, ids in sites {
    site = ids.map(id => passages_of(pages[id].markup.blocks))
    template = find_template(site)
    for at, id in ids {
      places =
        Set.of(site[at].filter(passage => template.has(passage)).map(passage => passage.place))
      pages[id].markup.blocks.retain(block => not places.has(block.place))
    }
  }
}

fn passages_of(blocks: [Block]) -> List<Passage> {
  blocks.group_by(block => block.place).map((place, here) => {
    text = here.map(block => block.text).join("\n")
    Passage { place, hash: xxh.xxh64(text), word_count: words(text).size }
  })
}

// A post that was crawled many times is widespread too, but only a template is found beside several
// different texts.
fn find_template(site: [List<Passage>]) -> Set<Passage> {
  distinct_pages = Set.of(site.filter(page => page.any(passage => passage.is_telling())))
  var page_counts = Map<Passage, Int>()
  for page in distinct_pages {
    for passage in page { page_counts.increment(passage) }
  }

  page_counts.retain((_, count) => is_widespread(count, distinct_pages.size))
  var settings = Map<Passage, Set<List<Passage>>>()
  for page in distinct_pages {
    own_text = page.filter(passage => passage.is_telling() and not page_counts.has(passage))
    if own_text.is_empty() { continue }
    for passage in page.filter(passage => page_counts.has(passage)) {
      edit seen = settings.get_or_insert(passage, Set())
      if seen.size < settings_needed { seen.add(own_text) }
    }
  }

  settings.retain((_, seen) => seen.size == settings_needed)
  Set.of(settings.keys())
}

fn Passage.is_telling(self) -> Bool { @word_count >= telling_words }

// A larger site may have several layouts, so there a smaller share is enough.
fn is_widespread(count: Int, site_size: Int) -> Bool {
  count * 2 > site_size or (count >= 10 and count * 4 >= site_size)
}
