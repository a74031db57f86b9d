// What a page says, in the form in which pages are compared.
import ./phrases { Phrases, words }
import ./reader { Block }

// Less text than this, such as "Loading" or "Photo", says nothing about which page it's from.
pub const telling_words = 10

pub data Content {
  word_count: Size,
  phrases: Phrases,
  title: List<u64>,
  headings: List<List<u64>>,
  headline: List<u64>?,  // The heading that names the page.
}

data Line { words: List<u64>, heading: reader.HeadingLevel? }

pub fn Content.of(title_text: Str, blocks: [Block]) -> Content {
  title = words(title_text)
  lines = blocks
    .map(block => Line { words: words(block.text), heading: block.heading })
    .filter(line => not line.words.is_empty())
  text = lines.flat_map(line => line.words)
  headline_at = find_headline(title, lines)
  Content {
    word_count: text.size,
    phrases: Phrases.of(text),
    title,
    headings: lines.filter(line => line.heading is not none).map(line => line.words),
    headline: headline_at.map(at => lines[at].words),
  }
}

// The headline is the longest heading that the title repeats, or else the first at the top level.
fn find_headline(title: [u64], lines: [Line]) -> Int? {
  headings = List.filled_by(lines.size, at => at).filter(at => lines[at].heading is not none)
  in_title = headings.filter(at => has_run(title, lines[at].words))
  if in_title.min_by(at => -lines[at].words.size) is some(longest) { return longest }
  try headings.min_by(at => lines[at].heading else panic("only headings were kept"))
}

fn has_run(text: [u64], run: [u64]) -> Bool {
  for at in 0..text.size - run.size + 1 {
    if text[at..at + run.size] == run { return true }
  }

  false
}

pub fn Content.is_telling(self) -> Bool { @word_count >= telling_words }

// Returns true if each has a headline that the other lacks. That tells apart pages that are mostly
// a form letter, such as the notes for two releases.
pub fn Content.has_other_headline_than(self, other: Content) -> Bool {
  (some(ours), some(theirs)) = (@headline, other.headline) else return false
  not other.announces(ours) and not @announces(theirs)
}

fn Content.announces(self, headline: [u64]) -> Bool {
  has_run(@title, headline) or @headings.any(heading => has_run(heading, headline))
}
