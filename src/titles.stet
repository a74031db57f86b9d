// Whether two pages' titles and headlines show that they're different posts.
import ./content { Content }
import ./headlines { has_run }
import ./phrases { Symbol }

// Returns true if each has a headline that the other lacks. That tells apart pages that are mostly
// a form letter, such as the notes for two releases.
pub fn have_different_headlines(a: Content, b: Content) -> Bool {
  (some(ours), some(theirs)) = (a.compared_headline(), b.compared_headline()) else return false
  not announces(b, ours) and not announces(a, theirs)
}

// The title counts in case the page doesn't mark its headline as a heading. But "Rye, part 2"
// doesn't announce "Rye".
fn announces(page: Content, headline: [Symbol]) -> Bool {
  is_extended = page.compared_headline() is some(own) and has_run(own, headline)
  page.has_heading(headline) or (page.title_repeats(headline) and not is_extended)
}

// Different titles count too, unless one page shows a headline that's in the other's title, as a
// list of that post does.
pub fn have_different_names(a: Content, b: Content) -> Bool {
  if a.title == b.title and a.compared_headline() == b.compared_headline() { return false }
  titles_differ = not has_run(a.title, b.title) and not has_run(b.title, a.title)
  have_different_headlines(a, b)
    or (titles_differ and not shows_name_of(a, b) and not shows_name_of(b, a))
}

fn shows_name_of(page: Content, other: Content) -> Bool {
  [page.compared_headline(), other.compared_headline()].any(headline => {
    headline is some(name) and other.title_repeats(name) and page.has_heading(name)
  })
}

// Returns true if each has a title of its own, and neither repeats a heading that both pages show.
pub fn have_different_titles(a: Content, b: Content) -> Bool {
  if a.title.is_empty() or b.title.is_empty() or a.title == b.title { return false }
  not a.headings.any(heading => {
    not heading.spelling.is_empty()
      and b.has_heading(heading.spelling)
      and (a.title_repeats(heading.spelling) or b.title_repeats(heading.spelling))
  })
}
