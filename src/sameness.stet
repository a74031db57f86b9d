// The rule for whether two pages may be one document.
import ./content { Content }
import ./grouping { is_harmless }
import ./losses { may_have_lost_different_posts }
import ./page { Page, PageId }
import ./titles { have_different_headlines, have_different_titles }

// A case's number is the pages' likeness, as a percentage.
pub type Difference =
  | language
  | roundup
  | too_little_text
  | dropped_text
  | text(Int)
  | headline(Int)
  | ruled_apart  // Callers try this last, as it's only given if nothing else is in the way.

pub const copy_percent = 80
pub const claimed_percent = 70
const max_caption_words = 50

// A claim that the pages are the same lowers the bar, but never removes it.
table likeness_needed(is_claimed: Bool, headlines_differ: Bool) -> Int {
  true  | false => claimed_percent
  false | false => copy_percent
  true  | true  => 90
  false | true  => 100
}

// Returns why two pages aren't the same document, or none if they may be.
pub fn difference(pages: [Page], first: PageId, second: PageId, is_claimed: Bool) -> Difference? {
  claim if result is none { is_harmless(pages, first, second) }

  a = pages[first]
  b = pages[second]
  if a.translations.has(second) or b.translations.has(first) { return :language }
  if a.declared.is_notice or b.declared.is_notice {
    return if is_claimed { none } else { :too_little_text }
  }

  if a.declared.differs_in_language(b.declared) { return :language }

  likeness = a.likeness(b)
  are_telling = a.content.is_telling() and b.content.is_telling()
  if not are_telling and not (is_claimed and likeness == 100) { return :too_little_text }
  if likeness < likeness_needed(is_claimed, false) { return :text(likeness) }
  if are_of_different_editions(pages, a, b) { return :language }
  if a.roundup != b.roundup { return :roundup }
  if likeness < likeness_needed(is_claimed, true)
      and have_different_headlines(a.content, b.content) {
    return :headline(likeness)
  }

  share_host = a.address.host == b.address.host
  if may_have_lost_different_posts(a.content, b.content, share_host) {
    return if are_telling { :dropped_text } else { :too_little_text }
  }

  if share_host and are_told_apart_by_titles(a.content, b.content) { return :too_little_text }

  none
}

fn are_of_different_editions(pages: [Page], a: Page, b: Page) -> Bool {
  if a.nearest_editions.is_empty() or b.nearest_editions.is_empty() { return false }
  a.nearest_editions.all(ours => {
    b.nearest_editions.all(theirs => pages[ours].translations.has(theirs))
  })
}

// A site may show the same few words beside each picture, or on each page until its scripts run.
fn are_told_apart_by_titles(a: Content, b: Content) -> Bool {
  max(a.word_count, b.word_count) <= max_caption_words and have_different_titles(a, b)
}
