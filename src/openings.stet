// The first words of a post, by which an excerpt of it is known.
import ./content { telling_words }
import ./phrases { Phrases, Symbol, spelling, words_from }
import ./reader { Block }

const max_byline_words = 30

// The words with which an excerpt may begin, from the start of a paragraph.
pub data Opening { phrases: Phrases, is_first_telling: Bool }

// A post may really begin at any paragraph that a byline could precede, or at its first telling
// one.
pub fn openings_of(blocks: [Block]) -> List<Opening> {
  var text = List<Symbol>(), word_count = 0, starts = List<Size>(), telling_at: Size? = none
  for block in blocks {
    if telling_at is not none and word_count >= max_byline_words + telling_words { break }
    if block.heading is not none { continue }
    paragraph = spelling(block.text)
    paragraph_words = words_from(paragraph).size
    if telling_at is none and paragraph_words >= telling_words { telling_at = text.size }
    if word_count <= max_byline_words or text.size == telling_at { starts.push_unique(text.size) }
    text.extend(paragraph)
    word_count += paragraph_words
  }

  starts.filter_map(at => {
    rest = words_from(text[at..])
    if rest.size < telling_words { return none }
    Opening { phrases: Phrases.of(rest[..telling_words]), is_first_telling: at == telling_at }
  })
}
