// Finds the pages that only list a post, such as the archive of a month with one post. They're
// copies of it today, but may soon show something else.
import ./content { Content }
import ./overlaps { Overlaps }
import ./page { Page, PageId }
import ./phrases { Spelling }
import ./preference { count_signs_of_a_copy, is_address_for }
import ./sameness

// A post that a page shows, under a headline that the page's title lacks. If the page's address is
// for that post, it's the post's own page after all, and no list.
data ShownPost { headline: Spelling, is_at_own_address: Bool }

// Sets `post_headline` for each page that shows a post in that way, whether or not it's a list, and
// `only_lists_post` for those that are.
pub fn mark(edit pages: [Page], overlaps: Overlaps) {
  claim every id in 0..pages.size { is_otherwise_same(pages[id], (old pages)[id]) }

  shown = List.filled_by(pages.size, id => find_shown_post(pages, id, overlaps))
  for id, found in shown {
    post = found else continue
    pages[id].only_lists_post = not post.is_at_own_address
    pages[id].content.post_headline = post.headline
  }
}

spec fn is_otherwise_same(marked: Page, page: Page) -> Bool {
  content = Content { ..page.content, post_headline: marked.content.post_headline }
  identical(marked, Page { ..page, content, only_lists_post: marked.only_lists_post })
}

fn find_shown_post(pages: [Page], id: PageId, overlaps: Overlaps) -> ShownPost? {
  page = pages[id]
  if page.content.headings.all(heading => page.content.title_repeats(heading.spelling)) {
    return none
  }

  candidates = overlaps.candidates(id, sameness.claimed_percent)
  listed = try candidates.first_where(other => seems_to_list(pages, id, other))
  headline = try untitled_headline_of(page.content, pages[listed].content)

  // A post's title may be written for search engines, and then only its address shows what it is.
  is_at_own_address = spelled_heading(page, headline) is some(spelled) and candidates.any(other => {
    may_be_headline_of(pages[other].content, spelled) and seems_to_list(pages, id, other)
  })

  ShownPost { headline, is_at_own_address }
}

// Returns the heading that a page's address is for, unless that stands above the post's headline,
// as the name of a site or a list does.
fn spelled_heading(page: Page, headline: Spelling) -> Spelling? {
  headings = page.content.headings
  at = try headings.find_where(heading => is_address_for(page.address, heading.text))
  if headings[..=at].any(heading => heading.spelling == headline) {
    headings[at].spelling
  } else {
    none
  }
}

fn seems_to_list(pages: [Page], id: PageId, other: PageId) -> Bool {
  page = pages[id]
  post = pages[other]
  post.address.host == page.address.host
    and shows_as_entry(page.content, post.content)
    and not looks_more_like_a_copy(post, page)
    and could_be_copies(pages, id, other)
}

// What was taken for the post's headline may be the site's name, with the real one after it.
fn may_be_headline_of(post: Content, heading: Spelling) -> Bool {
  post.lead_in.any(own => own.spelling == heading) and post.title_repeats(heading)
}

// A list's own name doesn't excuse its address, or /tags would beat a post by being called "Tags".
fn looks_more_like_a_copy(post: Page, list: Page) -> Bool {
  signs = count_signs_of_a_copy(post.address, post.content.names)
  signs > 0
    and signs > count_signs_of_a_copy(list.address, list.content.names_shown_by(post.content))
}

// This is the bar for a claim, since a third page can bring two that meet it into one document.
fn could_be_copies(pages: [Page], a: PageId, b: PageId) -> Bool {
  not (pages[a].declared.is_notice or pages[b].declared.is_notice)
    and sameness.difference(pages, a, b, is_claimed: true) is none
}

// A post may in turn show the front page's headline, which is the site's name. Then the post is the
// one whose headline stands closer above the text.
fn shows_as_entry(page: Content, post: Content) -> Bool {
  theirs = untitled_headline_of(page, post) else return false
  ours = untitled_headline_of(post, page) else return true
  closest = page.headings.last_where(heading => {
    2 * heading.words_before < page.word_count
      and (heading.spelling == ours or heading.spelling == theirs)
  })

  closest?.spelling != ours
}

// Returns the headline from the post's title that the page has as a heading, but not in its title.
fn untitled_headline_of(page: Content, post: Content) -> Spelling? {
  for heading in post.lead_in {
    if not post.title_repeats(heading.spelling) { return none }

    // One that's in both titles may be the site's name, with the real headline after it.
    if page.title_repeats(heading.spelling) { continue }
    return if page.has_heading(heading.spelling) { heading.spelling } else { none }
  }

  none
}
