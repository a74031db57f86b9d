// What a page may quote of a post, and whether two quotes on one page are of two posts.
import ./content { Content }
import ./forms { Form }
import ./headlines { Heading }
import ./page { PageId }
import ./phrases { Phrases }
import ./sameness { claimed_percent, copy_percent }

// Two texts that overlap this much are of one post.
pub const same_post_percent = 50

pub type Extent =
  | excerpt   // its headline and its opening words
  | abridged  // those, and enough of the rest that a claim could merge the two pages
  | full

// `passages` and `headings` are the parts of the post that are quoted.
pub type Quote {
  pub readonly source: PageId,
  post: read Content,
  own_text: read Phrases,
  extent: Extent,
  passages: List<read Phrases>,
  headings: [Heading],
}

// `openings` says which of the post's the quoting page has. Only an excerpt needs them.
pub fn Quote.of(
  source: PageId,
  post: Content,
  form: Form,
  extent: Extent,
  openings: [Int],
) -> Quote {
  from post, form
  claim result.source == source

  own_text = own_text_of(post, form)
  if extent == :excerpt {
    passages: List<read Phrases> = openings.map(at => post.openings[at].phrases)
    return Quote { source, post, own_text, extent, passages, headings: post.lead_in }
  }

  end = post.headings.partition_point(heading => heading.words_before < own_text.count())
  Quote { source, post, own_text, extent, passages: [own_text], headings: post.headings[..end] }
}

// A post's teasers are left out. Otherwise a list that shows the post and one of those that it
// suggests would seem to quote just one.
pub fn own_text_of(post: Content, form: Form) -> read Phrases {
  if form is :with_teasers(own_text) { own_text } else { post.phrases }
}

pub fn Quote.is_in(self, page: Content) -> Bool {
  match @extent {
    :full => @own_text.is_within(page.phrases, copy_percent)
    :abridged => page.phrases.likeness(@post.phrases) >= claimed_percent
    // A page opens as its own copies do, and that's no excerpt.
    :excerpt => not page.phrases.is_within(@post.phrases, claimed_percent)
  }
}

// What two quotes have in common, whichever page they're on.
pub type Shared =
  | nothing
  | passage    // Half of one quote is in the other.
  | half_post  // Their posts share half of their text.

pub fn Quote.shared_with(self, other: Quote) -> Shared {
  if @post.phrases.likeness(other.post.phrases) >= same_post_percent { return :half_post }
  if @is_part_of(other) or other.is_part_of(self) { :passage } else { :nothing }
}

// The rule for whether a page that has both quotes shows two posts, or one post twice. The caller
// passes what they share, since that's slow to find and the same for many pages.
pub fn are_two_posts(later: Quote, earlier: Quote, shared: Shared, page: Content) -> Bool {
  match shared {
    :nothing => true
    :half_post => false
    :passage => {
      // Posts in a series may begin alike. But a post may also repeat its own first words, so
      // having the passage twice takes one more sign of a second post.
      has_second_entry = have_own_headings(later, earlier)
        or have_same_heading_twice(later, earlier, page)
        or shows_whole_other_post(later, earlier, page)
      if has_second_entry and has_room_for_both(later, earlier, page) { return true }

      // A post may also have another's opening further down, with no heading, to suggest it. Then
      // it's enough that the page gives each its headline.
      later.only_suggests(earlier) and later.has_headline_on(page)
    }
  }
}

// Returns true if each post has a heading above its text that the other lacks.
fn have_own_headings(later: Quote, earlier: Quote) -> Bool {
  has_own_heading(later.post, earlier.post.lead_in)
    and has_own_heading(earlier.post, later.headings)
}

fn has_own_heading(post: Content, taken: [Heading]) -> Bool {
  post.lead_in.any(own => not taken.any(heading => heading.spelling == own.spelling))
}

// Returns true if the posts have one headline, and the page repeats a heading from above the text.
fn have_same_heading_twice(later: Quote, earlier: Quote, page: Content) -> Bool {
  later.post.headline == earlier.post.headline and later.post.lead_in.any(own => {
    page.headings.find_where(heading => heading.spelling == own.spelling)
      != page.headings.find_last_where(heading => heading.spelling == own.spelling)
  })
}

// Returns true if the page has all of the earlier post, and that's more than a part of the later.
fn shows_whole_other_post(later: Quote, earlier: Quote, page: Content) -> Bool {
  not earlier.own_text.is_within(later.own_text, copy_percent)
    and earlier.own_text.is_within(page.phrases, copy_percent)
}

// Returns true if the page has the words that the quotes share once for each.
fn has_room_for_both(later: Quote, earlier: Quote, page: Content) -> Bool {
  later.passages.all(ours => {
    earlier.passages.all(theirs => theirs.is_within_rest(page.phrases, ours, copy_percent))
  })
}

// Returns true if the other is an excerpt that's in this post's text, but isn't how it opens, and
// has no heading there.
fn Quote.only_suggests(self, other: Quote) -> Bool {
  if @extent == :excerpt or other.extent != :excerpt { return false }
  other.post.headline is some(headline)
    and not @post.has_heading(headline)
    and not @post.openings.all(opening => other.shows(opening.phrases))
}

fn Quote.has_headline_on(self, page: Content) -> Bool {
  @post.headline is some(headline) and page.has_heading(headline)
}

fn Quote.is_part_of(self, other: Quote) -> Bool { @passages.all(passage => other.shows(passage)) }

fn Quote.shows(self, text: Phrases) -> Bool {
  @passages.any(passage => text.is_within(passage, same_post_percent))
}
