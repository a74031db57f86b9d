// What a page says, in the form in which pages are compared.
import ./losses { Loss }
import ./phrases { Phrases, spelling, words_from }
import ./reader { Block, HeadingLevel, Markup }
import ./teasers { own_percent }

// Less text than this, such as "Loading" or "Photo", says nothing about which page it's from.
pub const telling_words = 10

const max_byline_words = 30

// What a copy may add to a headline, as in "Rye (print view)".
const view_words = spelling("print printable printer friendly view version mirror cached")

pub data Content {
  word_count: Size,
  char_count: Int,
  phrases: Phrases,
  title: List<u64>,
  headings: List<Heading>,
  headline: List<u64>?,    // The heading that names the page.
  lead_in: List<Heading>,  // The headline, and the headings that follow it before any telling text.
  // The headline and the other headings that the title repeats, as they were written. Any of them
  // may be the post's, since the site's name may be the longest.
  names: List<Text>,
  openings: List<Opening>,
  article_count: Int,
  ends_with_articles: Bool,  // It's one post, and its articles are cards or comments.
  losses: List<Loss>,
  // The post's own text, if the page is one that ends with teasers.
  before_teasers: Phrases? = none,
}

// A heading's `words` are its spelling, as are a title's.
pub data Heading {
  block: Size,
  text: Text,
  words: List<u64>,
  level: HeadingLevel,
  words_before: Size,
}

// The words with which an excerpt may begin, from the start of a paragraph.
pub data Opening { phrases: Phrases, is_first_telling: Bool }

data Line {
  block: Size,
  text: Str,
  spelling: List<u64>,
  word_count: Size,
  heading: HeadingLevel?,
  words_before: Size,
}

// Words run on from block to block, so that a copy may divide its paragraphs differently.
pub fn words_in(blocks: [Block]) -> List<u64> {
  words_from(blocks.flat_map(block => spelling(block.text)))
}

pub fn Content.of(markup: Markup) -> Content {
  // All of the text that was kept is compared.
  claim result.word_count == words_in(markup.blocks).size
  claim result.phrases == Phrases.of(words_in(markup.blocks))

  claim result.before_teasers is none

  title = spelling(markup.title)
  plain_title = without_view_words(title)
  lines = lines_of(markup.blocks)
  text = words_from(lines.flat_map(line => line.spelling))
  names_at = find_names(title, lines)
  headline_at = names_at.min_by(at => (-lines[at].word_count, -lines[at].spelling.size))
  lead_in = if headline_at is some(at) { find_lead_in(lines[at..]) } else { List<Heading>() }
  has_titled_headline = headline_at is some(at) and has_run(title, lines[at].spelling)
  ends_with_articles = (has_titled_headline and outranks_articles(lead_in, lines, markup.blocks))
    or (headline_at is some(at) and heads_first_article(at, lines, markup.blocks))
  Content {
    word_count: text.size,
    char_count: markup.blocks.sum(block => block.text.char_count()),
    phrases: Phrases.of(text),
    title: plain_title,
    headings: lines.filter_map(line => line.as_heading()),
    headline: headline_at.map(at => without_view_words(lines[at].spelling)),
    lead_in,
    names: names_at.map(at => lines[at].text),
    openings: if headline_at is some(at) {
      openings_of(markup.blocks[lines[at].block..])
    } else {
      []
    },
    article_count: if ends_with_articles { 1 } else { count_articles(markup.blocks) },
    ends_with_articles,
    losses: markup.dropped.map(dropped => Loss.of(dropped, plain_title)),
  }
}

fn lines_of(blocks: [Block]) -> List<Line> {
  claim result.flat_map(line => line.spelling) == blocks.flat_map(block => spelling(block.text))

  var lines = List<Line>(), words_before: Size = 0
  for at, block in blocks {
    spelled = spelling(block.text)
    word_count = words_from(spelled).size
    line = Line {
      block: at,
      text: block.text,
      spelling: spelled,
      word_count,
      heading: block.heading,
      words_before,
    }

    words_before += word_count
    if not line.spelling.is_empty() { lines.push(line) }
  }

  lines
}

fn Line.as_heading(self) -> Heading? {
  level = try @heading
  Heading {
    block: @block,
    text: @text,
    words: without_view_words(@spelling),
    level,
    words_before: @words_before,
  }
}

pub fn without_view_words(heading: [u64]) -> List<u64> {
  heading.filter(word => not view_words.has(word))
}

fn find_lead_in(lines: [Line]) -> List<Heading> {
  var lead_in = List<Heading>(), word_count = 0
  for line in lines {
    if line.as_heading() is some(heading) {
      lead_in.push(heading)
    } else {
      word_count += line.word_count
      if word_count >= telling_words { break }
    }
  }

  lead_in
}

// A post may really begin at any paragraph that a byline could precede, or at its first telling
// one.
pub fn openings_of(blocks: [Block]) -> List<Opening> {
  var text = List<u64>(), word_count = 0, starts = List<Size>(), telling_at: Size? = none
  for block in blocks {
    if telling_at is not none and word_count >= max_byline_words + telling_words { break }
    if block.heading is not none { continue }
    paragraph = spelling(block.text)
    paragraph_words = words_from(paragraph).size
    if telling_at is none and paragraph_words >= telling_words { telling_at = text.size }
    if word_count <= max_byline_words or text.size == telling_at { starts.push_unique(text.size) }
    text.extend(paragraph)
    word_count += paragraph_words
  }

  starts.filter_map(at => {
    rest = words_from(text[at..])
    if rest.size < telling_words { return none }
    Opening { phrases: Phrases.of(rest[..telling_words]), is_first_telling: at == telling_at }
  })
}

// Counts only the articles with the most prominent headings, since lesser ones are comments or
// cards that suggest what to read next.
fn count_articles(blocks: [Block]) -> Int {
  in_articles = blocks.filter(block => block.article is not none)
  top_level = in_articles.filter_map(block => block.heading).min()
  prominent = in_articles.filter(block => block.heading == top_level)
  Set.of(prominent.filter_map(block => block.article)).size
}

// A post that isn't an article may still end with comments or cards that are.
fn outranks_articles(lead_in: [Heading], lines: [Line], blocks: [Block]) -> Bool {
  first = lines.first_where(line => blocks[line.block].article is not none) else return false
  lowest = lead_in.map(heading => heading.level).max() else panic("the headline leads in")
  comes_late(first, lines) and has_only_lesser_articles(blocks, lowest)
}

// A post's headline may stand above its article, which then has no heading over its text. The next
// article needs a lesser one, inside it or above it, or the two may be a list's entries.
fn heads_first_article(headline_at: Int, lines: [Line], blocks: [Block]) -> Bool {
  articles = lines.map(line => blocks[line.block].article)
  start = articles.find_where(article => article is not none) else return false
  if start <= headline_at or not find_lead_in(lines[start..]).is_empty() { return false }
  end = start + articles.count(article => article == articles[start])
  next = end + (articles[end..].find_where(article => article is not none) else return false)

  lowest = lines[headline_at..start].filter_map(line => line.heading).max()
    else panic("the headline is a heading")
  above = lines[end..next].filter_map(line => line.heading).last()
  label = find_lead_in(lines[next..]).first()?.level else above
  label is some(level)
    and level > lowest
    and comes_late(lines[next], lines)
    and has_only_lesser_articles(blocks[lines[next].block..], lowest)
}

fn comes_late(first: Line, lines: [Line]) -> Bool {
  100 * first.words_before >= own_percent * lines.sum(line => line.word_count)
}

fn has_only_lesser_articles(blocks: [Block], level: HeadingLevel) -> Bool {
  not blocks.any(block => block.article is not none and block.heading is some(own) and own <= level)
}

// Returns the headings that the title repeats, or else the first at the top level. The longest of
// them is the headline.
fn find_names(title: [u64], lines: [Line]) -> List<Int> {
  headings = List.filled_by(lines.size, at => at).filter(at => lines[at].may_be_headline())
  in_title = headings.filter(at => has_run(title, lines[at].spelling))
  if not in_title.is_empty() { return in_title }
  top = headings.min_by(at => lines[at].heading else panic("only headings were kept"))
  if top is some(at) { [at] } else { [] }
}

fn Line.may_be_headline(self) -> Bool {
  @heading is not none and not without_view_words(@spelling).is_empty()
}

pub fn has_run(text: [u64], run: [u64]) -> Bool {
  for at in 0..text.size - run.size + 1 {
    if text[at..at + run.size] == run { return true }
  }

  false
}

pub fn Content.is_telling(self) -> Bool { @word_count >= telling_words }

pub fn Content.has_heading(self, heading: [u64]) -> Bool {
  @headings.any(own => own.words == heading)
}

pub fn Content.names_shown_by(self, other: Content) -> List<Text> {
  shown = Set.of(other.headings.map(heading => heading.words))
  @names.filter(name => shown.has(without_view_words(spelling(name))))
}

pub fn Content.title_repeats(self, heading: [u64]) -> Bool { has_run(@title, heading) }

// A list with no name has its first entry's headline, but then others are as prominent.
pub fn Content.is_named(self, name: [u64]) -> Bool {
  @title_repeats(name)
    or (@headline == name and @headings.count(heading => heading.level <= @lead_in[0].level) == 1)
}
