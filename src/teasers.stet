// Finds the teasers for other posts that a post ends with, as under "You may also like".
import ./content { Content }
import ./endings { Ending }
import ./headlines { Heading }
import ./page { PageId }
import ./phrases { Spelling }
import ./quotes { same_post_percent }

// Returns the block at which the teasers begin, or none unless the page is one post with teasers.
pub fn find_start(page: Content, headlines: Headlines, contents: [Content]) -> Size? {
  if not page.title_repeats(try page.headline) { return none }

  // A tag page may have the name of its first post, and then it's that post's heading that counts.
  own = try page.lead_in.last_where(heading => heading.spelling == page.headline)

  teasers = page.headings.filter(heading => {
    is_own = heading.spelling == own.spelling and heading.words_before <= own.words_before
    not is_own and headlines.names_other_post(heading, page, contents)
  })

  first = try teasers.first()
  ending = Ending {
    words_before: first.words_before,
    page_words: page.word_count,
    levels: teasers.map(teaser => teaser.level),
  }

  if ending.trails_post(own.level) { first.block } else { none }
}

// The pages that have each headline.
pub type Headlines { pages: Map<Spelling, List<PageId>> }

pub fn Headlines.of(contents: [Content]) -> Headlines {
  var pages = Map<Spelling, List<PageId>>()
  for id, content in contents {
    if content.is_telling() and content.headline is some(headline) {
      pages.get_or_insert(headline, []).push(id)
    }
  }

  Headlines { pages }
}

// The name of a site or a tag is the headline of a list, and not of a post. But a post can look
// like a list, so one whose text the page shows below its own headline always counts.
fn Headlines.names_other_post(self, heading: Heading, page: Content, contents: [Content]) -> Bool {
  owners = @pages.get(heading.spelling) else return false
  if heading.spelling == page.headline {
    return owners.any(owner => not are_alike(page, contents[owner]))
  }

  is_below_headline = heading.words_before > page.lead_in[0].words_before
  owners.any(owner => {
    not @opens_like_list(contents[owner])
      or (is_below_headline and are_alike(page, contents[owner]))
  })
}

// A list goes straight from its own headline to another page's.
fn Headlines.opens_like_list(self, page: Content) -> Bool {
  page.lead_in.any(heading => heading.spelling != page.headline and @pages.has(heading.spelling))
}

fn are_alike(a: Content, b: Content) -> Bool { a.phrases.likeness(b.phrases) >= same_post_percent }
