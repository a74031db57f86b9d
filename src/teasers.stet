// Finds the posts that end with teasers for others, as under "You may also like". Each is one post,
// however many it quotes.
import ./content { Content, words_in }
import ./crawl { SavedPage }
import ./endings { Ending }
import ./headlines { Heading }
import ./page { PageId }
import ./phrases { Phrases, words }
import ./quotes { same_post_percent }
import ./reader { HeadingLevel }

const retitled_percent = 90

// Sets `before_teasers` for each such post, and counts each retitled copy of a post as one too.
pub fn mark(edit contents: [Content], saved: [SavedPage]) {
  claim every id in 0..contents.size { is_otherwise_same(contents[id], (old contents)[id]) }

  headlines = Headlines.of(contents)
  for id in 0..contents.size {
    start = find_start(contents[id], headlines, contents) else continue
    contents[id].before_teasers = Phrases.of(words_in(saved[id].markup.blocks[..start]))
  }

  for (id, post) in find_retitled(contents, post => post.before_teasers is not none) {
    contents[id].before_teasers = contents[post].before_teasers
    contents[id].article_count = 1
  }

  // Teasers for posts that weren't crawled are known only by their markup.
  for (id, _) in find_retitled(contents, post => post.ends_with_articles) {
    contents[id].article_count = 1
  }
}

// A page that's still counted as several articles is never marked.
spec fn is_otherwise_same(marked: Content, page: Content) -> Bool {
  if marked.article_count >= 2 { return identical(marked, page) }
  identical(marked, Content {
    ..page,
    before_teasers: marked.before_teasers,
    article_count: marked.article_count,
  })
}

// A post is known by its title, which its print view may lack. Returns each page that isn't a post
// itself, along with a post whose headings and text it has.
fn find_retitled(contents: [Content], is_post: fn(Content) -> Bool) -> List<(PageId, PageId)> {
  posts = List
    .filled_by(contents.size, id => id)
    .filter(id => is_post(contents[id]))
    .group_by(id => outline(contents[id]))

  var found = List<(PageId, PageId)>()
  for id, page in contents {
    if is_post(page) { continue }
    candidates = posts.get(outline(page)) else continue
    post = candidates.first_where(other => {
      page.phrases.likeness(contents[other].phrases) >= retitled_percent
    })

    found.push((id, post else continue))
  }

  found
}

fn outline(page: Content) -> List<(List<u64>, HeadingLevel)> {
  page.headings.map(heading => (heading.words, heading.level))
}

// Returns the block at which the teasers begin, or none unless the page is one post with teasers.
fn find_start(page: Content, headlines: Headlines, contents: [Content]) -> Size? {
  if not page.title_repeats(try page.headline) or page.article_count >= 2 { return none }

  // A tag page may have the name of its first post, and then it's that post's heading that counts.
  own = try page.lead_in.last_where(heading => heading.words == page.headline)

  teasers = page.headings.filter(heading => {
    is_own = heading.words == own.words and heading.words_before <= own.words_before
    not is_own and headlines.names_other_post(heading, page, contents)
  })

  first = try teasers.first()
  ending = Ending {
    words_before: first.words_before,
    page_words: page.word_count,
    levels: teasers.map(teaser => teaser.level),
  }

  if ending.trails_post(own.level) { first.block } else { none }
}

// The pages that have each headline.
data Headlines { pages: Map<List<u64>, List<PageId>> }

fn Headlines.of(contents: [Content]) -> Headlines {
  var pages = Map<List<u64>, List<PageId>>()
  for id, content in contents {
    if content.is_telling() and content.headline is some(headline) {
      pages.get_or_insert(headline, []).push(id)
    }
  }

  Headlines { pages }
}

// The name of a site or a tag is the headline of a list, and not of a post. But a post can look
// like a list, so one whose text the page shows below its own headline always counts.
fn Headlines.names_other_post(self, heading: Heading, page: Content, contents: [Content]) -> Bool {
  owners = @pages.get(heading.words) else return false
  if heading.words == page.headline {
    return owners.any(owner => not are_alike(page, contents[owner]))
  }

  is_below_headline = heading.words_before > page.lead_in[0].words_before
  owners.any(owner => {
    not @opens_like_list(contents[owner])
      or (is_below_headline and are_alike(page, contents[owner]))
  })
}

// A list goes straight from its own headline to another page's.
fn Headlines.opens_like_list(self, page: Content) -> Bool {
  page.lead_in.any(heading => heading.words != page.headline and @pages.has(heading.words))
}

fn are_alike(a: Content, b: Content) -> Bool { a.phrases.likeness(b.phrases) >= same_post_percent }
