// Whether the text that was dropped from a page may have been its post. A post can be mistaken for
// a sidebar or a template, and then what's left, such as a note about cookies, shows nothing.
import ./content { Content }
import ./headlines { has_run, without_view_words }
import ./phrases { Spelling, spelling }
import ./reader { Dropped }
import ./sameness { claimed_percent }
import ./titles { have_different_names }

const max_notice_chars = 300  // This is about 50 words.

// A part that was dropped, and may have been a post. Its `headlines` are in the page's title too.
pub data Loss { hash: u64, char_count: Size, headlines: List<Spelling> }

pub fn Loss.of(dropped: Dropped, title: Spelling) -> Loss {
  headlines = dropped.headings
    .map(heading => without_view_words(spelling(heading)))
    .filter(heading => not heading.is_empty() and has_run(title, heading))
  Loss { hash: dropped.hash, char_count: dropped.char_count, headlines }
}

// Two sites' sidebars hold different text and names too, so between hosts only a lost headline
// counts, and only if none is left.
pub fn may_have_lost_different_posts(a: Content, b: Content, share_host: Bool) -> Bool {
  if share_host and have_different_names(a, b) and lost_own_text(a, b) and lost_own_text(b, a) {
    return true
  }

  (share_host or (a.compared_headline() is none and b.compared_headline() is none))
    and lost_own_headline(a, b)
    and lost_own_headline(b, a)
}

// Returns true if a part that's longer than a notice was dropped, under a headline that the other
// page lacks.
pub fn lost_own_post(page: Content, other: Content) -> Bool {
  page.losses.any(loss => {
    loss.char_count > max_notice_chars
      and loss.headlines.any(lost => not other.title_repeats(lost) and not other.has_heading(lost))
  })
}

fn lost_own_text(page: Content, other: Content) -> Bool {
  theirs = Set.of(other.losses.map(loss => loss.hash))
  is_much(page, page.losses.sum(loss => if theirs.has(loss.hash) { 0 } else { loss.char_count }))
}

fn lost_own_headline(page: Content, other: Content) -> Bool {
  if page.losses.all(loss => loss.headlines.is_empty()) { return false }
  theirs = Set.of(lost_headlines(other))
  lost_headlines(page).any(lost => not theirs.has(lost) and not other.has_heading(lost))
}

fn lost_headlines(page: Content) -> List<Spelling> {
  page.losses.filter(loss => is_much(page, loss.char_count)).flat_map(loss => loss.headlines)
}

// Returns true if that much more text would make it a substantially different page.
fn is_much(page: Content, char_count: Int) -> Bool {
  100 * page.char_count < claimed_percent * (page.char_count + char_count)
}
