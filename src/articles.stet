// What a page's <article> elements say about how many posts it holds.
import ./endings { Ending }
import ./headlines { find_lead_in, has_run }
import ./phrases { Spelling }
import ./reader { Block }
import ./text_lines { TextLine }

pub type SeveralCount = Int where it >= 2

pub type Articles =
  | at_most_one            // Any others are less prominent than that one.
  | several(SeveralCount)  // They're equally prominent, as a list's entries are.
  | trailing               // They're cards or comments that end one post, which may be the first.

// `headline_at` is the headline's position among the lines.
pub fn Articles.of(
  blocks: [Block],
  lines: [TextLine],
  title: Spelling,
  headline_at: Int?,
) -> Articles {
  if headline_at is some(at) {
    is_titled = has_run(title, lines[at].spelling)
    if is_titled and outranks_articles(at, lines, blocks) { return :trailing }
    if heads_first_article(at, lines, blocks) { return :trailing }
  }

  :several(SeveralCount.of(count_articles(blocks)) else return :at_most_one)
}

// Counts only the articles with the most prominent headings, since lesser ones are comments or
// cards that suggest what to read next.
fn count_articles(blocks: [Block]) -> Int {
  in_articles = blocks.filter(block => block.article is not none)
  top_level = in_articles.filter_map(block => block.heading).min()
  prominent = in_articles.filter(block => block.heading == top_level)
  Set.of(prominent.filter_map(block => block.article)).size
}

// A post that isn't an article may still end with comments or cards that are.
fn outranks_articles(headline_at: Int, lines: [TextLine], blocks: [Block]) -> Bool {
  first = lines.first_where(line => blocks[line.block].article is not none) else return false
  lead_in = find_lead_in(lines[headline_at..])
  lowest = lead_in.map(heading => heading.level).max() else panic("the headline leads in")
  ending_from(first, lines, blocks).trails_post(lowest)
}

// A post's headline may stand above its article, which then has no heading over its text. The next
// article needs a lesser one, inside it or above it, or the two may be a list's entries.
fn heads_first_article(headline_at: Int, lines: [TextLine], blocks: [Block]) -> Bool {
  articles = lines.map(line => blocks[line.block].article)
  start = articles.find_where(article => article is not none) else return false
  if start <= headline_at or not find_lead_in(lines[start..]).is_empty() { return false }
  end = start + articles.count(article => article == articles[start])
  next = end + (articles[end..].find_where(article => article is not none) else return false)

  lowest = lines[headline_at..start].filter_map(line => line.heading).max()
    else panic("the headline is a heading")
  above = lines[end..next].filter_map(line => line.heading).last()
  label = (find_lead_in(lines[next..]).first()?.level else above) else return false
  var ending = ending_from(lines[next], lines, blocks[lines[next].block..])
  ending.levels.push(label)
  ending.trails_post(lowest)
}

// Returns the ending that starts at a line, with the headings of the articles among `blocks`.
fn ending_from(first: TextLine, lines: [TextLine], blocks: [Block]) -> Ending {
  Ending {
    words_before: first.words_before,
    page_words: lines.sum(line => line.word_count),
    levels: blocks.filter_map(block => if block.article is none { none } else { block.heading }),
  }
}
