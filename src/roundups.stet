// Finds roundups: tag pages, archives and other pages that quote several posts. Likeness alone
// can't, since one long post may be nearly all of a tag page's text.
import ./content { Content }
import ./forms { Form }
import ./overlaps { Overlaps }
import ./page { PageId }
import ./phrases { Phrases, Spelling }
import ./quotes { Extent, Quote, Shared, are_two_posts, own_text_of, same_post_percent }
import ./sameness { copy_percent }

// `quoted` may have fewer than two pages, if the markup lists posts that weren't crawled.
pub data Roundup { post_count: Int, quoted: List<PageId> }

// The quotes found so far, and for each page, the positions of those that it has. No two of
// a page's are of one post.
data Credits { quotes: List<Quote>, by_page: List<List<Int>> }

pub fn find(contents: [Content], forms: [Form], overlaps: Overlaps) -> List<Roundup?> {
  require forms.size == contents.size
  claim result.size == contents.size
  claim every id, found in result {
    if found is some(roundup) { not roundup.quoted.has(id) }
  }

  claim every id in 0..contents.size {
    if forms[id] is :several_articles(_) { result[id] is not none }
  }

  var credits = Credits { quotes: [], by_page: List.filled(contents.size, List<Int>()) }
  by_heading = index_headings(contents)

  // Small quotes go first, so that a post is credited before a longer page that also quotes it.
  sources = List
    .filled_by(contents.size, id => id)
    .filter(id => contents[id].is_telling())
    .sorted_by(id => contents[id].word_count)
  for extent in [Extent.excerpt, :full, :abridged] {
    invariant credits.none_quotes_itself()

    for source in sources {
      post = contents[source]
      form = forms[source]
      if extent == :full {
        percent = copy_percent * own_text_of(post, form).count() / post.phrases.count()
        quote = Quote.of(source, post, form, extent, [])
        credits.add(quote, overlaps.candidates(source, percent), contents)
      } else if post.headline is some(headline) {
        candidates = by_heading.get(headline) else panic("a headline is one of its page's headings")
        for openings, ids in candidates.group_by(id => find_openings(post, contents[id])) {
          if not openings.is_empty() {
            credits.add(Quote.of(source, post, form, extent, openings), ids, contents)
          }
        }
      }
    }
  }

  List.filled_by(contents.size, id => as_roundup(id, contents, forms, credits))
}

// Returns which of a post's openings a page has.
fn find_openings(post: Content, page: Content) -> List<Int> {
  if page.phrases == post.phrases { return [] }  // An exact copy quotes it in full.

  // A page with the post's name has that heading anyway, and may well share a byline.
  is_namesake = post.headline is some(headline) and page.is_named(headline)
  var found = List<Int>()
  for at, opening in post.openings {
    if is_namesake and not opening.is_first_telling { continue }
    if has_opening(page, opening.phrases) { found.push(at) }
  }

  found
}

// This stops early, since most pages with a common heading, such as "About", have none of it.
fn has_opening(page: Content, opening: Phrases) -> Bool {
  var possible: Int = opening.count()
  for hash in opening.hashes {
    if not page.phrases.has(hash) { possible -= 1 }
    if 100 * possible < copy_percent * opening.count() { return false }
  }

  true
}

spec fn Credits.none_quotes_itself(self) -> Bool {
  every id, own in @by_page {
    every at in own { 0 <= at < @quotes.size and @quotes[at].source != id }
  }
}

fn as_roundup(id: PageId, contents: [Content], forms: [Form], credits: Credits) -> Roundup? {
  claim if credits.none_quotes_itself() and result is some(roundup) { not roundup.quoted.has(id) }

  post_count = forms[id].count_posts(credits.by_page[id].size)
  if post_count < 2 { return none }

  // Two copies of a roundup quote each other. Leaving that out gives them equal Roundups.
  quoted = credits.by_page[id].map(at => credits.quotes[at].source).filter(source => {
    is_roundup = forms[source].count_posts(credits.by_page[source].size) >= 2
    not (is_roundup
      and contents[id].phrases.likeness(contents[source].phrases) >= same_post_percent)
  })

  Roundup { post_count, quoted: quoted.sorted() }
}

fn index_headings(contents: [Content]) -> Map<Spelling, List<PageId>> {
  var pages = Map<Spelling, List<PageId>>()
  for id, content in contents {
    headings = Set.of(content.headings.map(heading => heading.spelling))
    for heading in headings { pages.get_or_insert(heading, []).push(id) }
  }

  pages
}

// Credits the quote to each of the candidates that has it, and doesn't quote that post already.
fn Credits.add(edit self, take quote: Quote, candidates: [PageId], contents: [Content]) {
  claim if old @none_quotes_itself() { @none_quotes_itself() }

  var known = Map<Int, Shared>()  // The candidates tend to have the same earlier quotes.
  holders = candidates.filter(id => {
    is_new_post = @by_page[id].all(at => {
      shared = known.get_or_insert_by(at, () => quote.shared_with(@quotes[at]))
      are_two_posts(quote, @quotes[at], shared, contents[id])
    })

    id != quote.source and is_new_post and quote.is_in(contents[id])
  })

  if holders.is_empty() { return }
  for id in holders { @by_page[id].push(@quotes.size) }
  @quotes.push(quote)
}
