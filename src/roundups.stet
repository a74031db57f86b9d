// Finds roundups: tag pages, archives and other pages that quote several posts. Likeness alone
// can't, since one long post may be nearly all of a tag page's text.
import ./content { Content, Heading }
import ./overlaps { Overlaps }
import ./page { PageId }
import ./phrases { Phrases }
import ./sameness { claimed_percent, copy_percent }

// Two quotes that overlap this much are of one post.
pub const same_post_percent = 50

// `quoted` may have fewer than two pages, if the markup lists posts that weren't crawled.
pub data Roundup { post_count: Int, quoted: List<PageId> }

type Extent =
  | teaser    // its headline and its opening words
  | abridged  // those, and enough of the rest that a claim could merge the two pages
  | full

// `openings` says which of the source's a teaser or an abridged quote has.
data Quote { source: PageId, extent: Extent, openings: List<Int> = [] }

// How two quotes compare. Overlapping ones are of one post, unless the page shows otherwise.
type Relation = unrelated | overlapping | alike

pub fn find(contents: [Content], overlaps: Overlaps) -> List<Roundup?> {
  claim result.size == contents.size
  claim every id, found in result {
    if found is some(roundup) { not roundup.quoted.has(id) }
  }

  claim every id, content in contents {
    if content.article_count >= 2 and content.before_teasers is none { result[id] is not none }
  }

  var quotes = List.filled(contents.size, List<Quote>())
  by_heading = index_headings(contents)

  // Small quotes go first, so that a post is credited before a longer page that also quotes it.
  sources = List
    .filled_by(contents.size, id => id)
    .filter(id => contents[id].is_telling())
    .sorted_by(id => contents[id].word_count)
  for extent in [Extent.teaser, :full, :abridged] {
    invariant none_quotes_itself(quotes)

    for source in sources {
      quote = Quote { source, extent }
      if extent == :full {
        percent = copy_percent * quote.text(contents).count() / contents[source].phrases.count()
        credit(quote, overlaps.candidates(source, percent), contents, edit quotes)
      } else if contents[source].headline is some(headline) {
        candidates = by_heading.get(headline) else panic("a headline is one of its page's headings")
        by_openings = candidates.group_by(id => find_openings(contents[source], contents[id]))
        for openings, ids in by_openings {
          if not openings.is_empty() {
            credit(Quote { ..quote, openings }, ids, contents, edit quotes)
          }
        }
      }
    }
  }

  List.filled_by(contents.size, id => as_roundup(id, contents, quotes))
}

// Returns which of a post's openings a page has.
fn find_openings(post: Content, page: Content) -> List<Int> {
  if page.phrases == post.phrases { return [] }  // An exact copy quotes it in full.

  // A page with the post's name has that heading anyway, and may well share a byline.
  is_namesake = post.headline is some(headline) and page.is_named(headline)
  var found = List<Int>()
  for at, opening in post.openings {
    if is_namesake and not opening.is_first_telling { continue }
    if has_opening(page, opening.phrases) { found.push(at) }
  }

  found
}

// This stops early, since most pages with a common heading, such as "About", have none of it.
fn has_opening(page: Content, opening: Phrases) -> Bool {
  var possible: Int = opening.count()
  for hash in opening.hashes {
    if not page.phrases.has(hash) { possible -= 1 }
    if 100 * possible < copy_percent * opening.count() { return false }
  }

  true
}

spec fn none_quotes_itself(quotes: [List<Quote>]) -> Bool {
  every id, own in quotes {
    every quote in own { quote.source != id }
  }
}

fn as_roundup(id: PageId, contents: [Content], quotes: [List<Quote>]) -> Roundup? {
  claim if none_quotes_itself(quotes) and result is some(roundup) { not roundup.quoted.has(id) }

  post_count = count_posts(contents[id], quotes[id])
  if post_count < 2 { return none }

  // Two copies of a roundup quote each other. Leaving that out gives them equal Roundups.
  quoted = quotes[id].map(quote => quote.source).filter(source => {
    is_roundup = count_posts(contents[source], quotes[source]) >= 2
    not (is_roundup
      and contents[id].phrases.likeness(contents[source].phrases) >= same_post_percent)
  })

  Roundup { post_count, quoted: quoted.sorted() }
}

fn count_posts(content: Content, quotes: [Quote]) -> Int {
  if content.before_teasers is not none { return 1 }
  max(quotes.size, content.article_count)
}

fn index_headings(contents: [Content]) -> Map<List<u64>, List<PageId>> {
  var pages = Map<List<u64>, List<PageId>>()
  for id, content in contents {
    headings = Set.of(content.headings.map(heading => heading.words))
    for heading in headings { pages.get_or_insert(heading, []).push(id) }
  }

  pages
}

// Adds the quote to each of the candidates that has its text, and doesn't quote that post already.
fn credit(quote: Quote, candidates: [PageId], contents: [Content], edit quotes: [List<Quote>]) {
  claim if none_quotes_itself(old quotes) { none_quotes_itself(quotes) }

  var relations = Map<Quote, Relation>()  // The candidates tend to have the same earlier quotes.
  for id in candidates {
    is_repeat = quotes[id].any(earlier => {
      match relations.get_or_insert_by(earlier, () => quote.relation_to(earlier, contents)) {
        :unrelated => false
        :overlapping => not quote.is_beside(earlier, contents[id], contents)
          and not quote.only_suggests(earlier, contents[id], contents)
        :alike => true
      }
    })

    if id != quote.source and not is_repeat and quote.is_in(id, contents) { quotes[id].push(quote) }
  }
}

fn Quote.is_in(self, id: PageId, contents: [Content]) -> Bool {
  page = contents[id].phrases
  post = contents[@source].phrases
  match @extent {
    :full => @text(contents).is_within(page, copy_percent)
    :abridged => page.likeness(post) >= claimed_percent
    // A page opens as its own copies do, and that's no teaser.
    :teaser => not page.is_within(post, claimed_percent)
  }
}

// A post's teasers are left out. Otherwise a list that shows the post and one of those that it
// suggests would seem to quote just one.
fn Quote.text(self, contents: [Content]) -> read Phrases {
  contents[@source].before_teasers else contents[@source].phrases
}

fn Quote.shows(self, phrases: Phrases, contents: [Content]) -> Bool {
  if @extent != :teaser { return phrases.is_within(@text(contents), same_post_percent) }
  @openings.any(at => phrases.is_within(contents[@source].openings[at].phrases, same_post_percent))
}

fn Quote.is_part_of(self, other: Quote, contents: [Content]) -> Bool {
  if @extent != :teaser { return other.shows(@text(contents), contents) }
  @openings.all(at => other.shows(contents[@source].openings[at].phrases, contents))
}

fn Quote.relation_to(self, other: Quote, contents: [Content]) -> Relation {
  if contents[@source].phrases.likeness(contents[other.source].phrases) >= same_post_percent {
    return :alike
  }

  overlaps = @is_part_of(other, contents) or other.is_part_of(self, contents)
  if overlaps { :overlapping } else { :unrelated }
}

// Posts in a series may begin alike. A page that has those words once for each quotes two posts.
fn Quote.is_beside(self, other: Quote, page: Content, contents: [Content]) -> Bool {
  @is_other_entry_than(other, page, contents) and @passages(contents).all(ours => {
    other.passages(contents).all(theirs => theirs.is_within_rest(page.phrases, ours, copy_percent))
  })
}

fn Quote.passages(self, contents: [Content]) -> List<read Phrases> {
  if @extent != :teaser { return [@text(contents)] }
  @openings.map(at => contents[@source].openings[at].phrases)
}

fn Quote.headings(self, contents: [Content]) -> [Heading] {
  post = contents[@source]
  if @extent == :teaser { return post.lead_in }
  end = post.headings.partition_point(heading => heading.words_before < @text(contents).count())
  post.headings[..end]
}

// A post may repeat its own first words, and then that's no sign of a second post. So the two need
// a heading each, or else the page has all of the other, which is more than an excerpt of this one.
fn Quote.is_other_entry_than(self, other: Quote, page: Content, contents: [Content]) -> Bool {
  post = contents[@source]
  neighbor = contents[other.source]
  if has_own_heading(post, neighbor.lead_in) and has_own_heading(neighbor, @headings(contents)) {
    return true
  }

  if post.headline == neighbor.headline and post.lead_in.any(own => has_twice(page, own.words)) {
    return true
  }

  not other.text(contents).is_within(@text(contents), copy_percent)
    and other.text(contents).is_within(page.phrases, copy_percent)
}

// Returns true if a heading above the post's text isn't among those `taken` by another post.
fn has_own_heading(post: Content, taken: [Heading]) -> Bool {
  post.lead_in.any(own => not taken.any(heading => heading.words == own.words))
}

fn has_twice(page: Content, words: [u64]) -> Bool {
  page.headings.find_where(heading => heading.words == words)
    != page.headings.find_last_where(heading => heading.words == words)
}

// A post may have another's opening further down, with no heading, to suggest it. A page that gives
// each its headline quotes two posts, though their texts overlap.
fn Quote.only_suggests(self, other: Quote, page: Content, contents: [Content]) -> Bool {
  if @extent == :teaser or other.extent != :teaser { return false }
  post = contents[@source]
  suggested = contents[other.source]
  (some(ours), some(theirs)) = (post.headline, suggested.headline) else return false
  not post.has_heading(theirs)
    and page.has_heading(ours)
    and not post.openings.all(opening => other.shows(opening.phrases, contents))
}
