// What a page says, in the form in which pages are compared.
import ./articles { Articles }
import ./headlines { Heading, find_lead_in, find_names, has_run, without_view_words }
import ./losses { Loss }
import ./openings { Opening, openings_of }
import ./phrases { Phrases, Spelling, Symbol, Word, spelling, words_from }
import ./reader { Block, Markup }
import ./text_lines { lines_of }

// Less text than this, such as "Loading" or "Photo", says nothing about which page it's from.
pub const telling_words = 10

pub data Content {
  word_count: Size,
  char_count: Int,
  phrases: Phrases,
  title: Spelling,
  headings: List<Heading>,
  headline: Spelling?,     // The heading that names the page.
  lead_in: List<Heading>,  // The headline, and the headings that follow it before any telling text.
  // The headline and the other headings that the title repeats, as they were written. Any of them
  // may be the post's, since the site's name may be the longest.
  names: List<Text>,
  openings: List<Opening>,
  articles: Articles,
  losses: List<Loss>,
  // The headline of the one post that it shows under another name, which `lists.mark` finds.
  post_headline: Spelling? = none,
}

// Words run on from block to block, so that a copy may divide its paragraphs differently.
pub fn words_in(blocks: [Block]) -> List<Word> {
  words_from(blocks.flat_map(block => spelling(block.text)))
}

pub fn Content.of(markup: Markup) -> Content {
  // All of the text that was kept is compared.
  claim result.word_count == words_in(markup.blocks).size
  claim result.phrases == Phrases.of(words_in(markup.blocks))

  title = spelling(markup.title)
  plain_title = without_view_words(title)
  lines = lines_of(markup.blocks)
  text = words_from(lines.flat_map(line => line.spelling))
  names_at = find_names(title, lines)
  headline_at = names_at.min_by(at => (-lines[at].word_count, -lines[at].spelling.size))
  lead_in = if headline_at is some(at) { find_lead_in(lines[at..]) } else { List<Heading>() }
  Content {
    word_count: text.size,
    char_count: markup.blocks.sum(block => block.text.char_count()),
    phrases: Phrases.of(text),
    title: plain_title,
    headings: lines.filter_map(line => line.as_heading()),
    headline: headline_at.map(at => without_view_words(lines[at].spelling)),
    lead_in,
    names: names_at.map(at => lines[at].text),
    openings: if headline_at is some(at) {
      openings_of(markup.blocks[lines[at].block..])
    } else {
      []
    },
    articles: Articles.of(markup.blocks, lines, title, headline_at),
    losses: markup.dropped.map(dropped => Loss.of(dropped, plain_title)),
  }
}

pub fn Content.is_telling(self) -> Bool { @word_count >= telling_words }

// Under their own names, such as "May" and "Bread", two lists of one post would seem to be
// different posts.
pub fn Content.compared_headline(self) -> read Spelling? { @post_headline else @headline }

pub fn Content.has_heading(self, heading: [Symbol]) -> Bool {
  @headings.any(own => own.spelling == heading)
}

pub fn Content.names_shown_by(self, other: Content) -> List<Text> {
  shown = Set.of(other.headings.map(heading => heading.spelling))
  @names.filter(name => shown.has(without_view_words(spelling(name))))
}

pub fn Content.title_repeats(self, heading: [Symbol]) -> Bool { has_run(@title, heading) }

// A list with no name has its first entry's headline, but then others are as prominent.
pub fn Content.is_named(self, name: Spelling) -> Bool {
  @title_repeats(name)
    or (@headline == name and @headings.count(heading => heading.level <= @lead_in[0].level) == 1)
}
