// The blocks of a page that have words, each spelled once for all that is found from them.
import ./headlines { Heading, without_view_words }
import ./phrases { Spelling, spelling, words_from }
import ./reader { Block, HeadingLevel }

pub data TextLine {
  block: Size,
  text: Str,
  spelling: Spelling,
  word_count: Size,
  heading: HeadingLevel?,
  words_before: Size,
}

pub fn lines_of(blocks: [Block]) -> List<TextLine> {
  claim result.flat_map(line => line.spelling) == blocks.flat_map(block => spelling(block.text))

  var lines = List<TextLine>(), words_before: Size = 0
  for at, block in blocks {
    spelled = spelling(block.text)
    word_count = words_from(spelled).size
    line = TextLine {
      block: at,
      text: block.text,
      spelling: spelled,
      word_count,
      heading: block.heading,
      words_before,
    }

    words_before += word_count
    if not line.spelling.is_empty() { lines.push(line) }
  }

  lines
}

pub fn TextLine.as_heading(self) -> Heading? {
  level = try @heading
  Heading {
    block: @block,
    text: @text,
    spelling: without_view_words(@spelling),
    level,
    words_before: @words_before,
  }
}

pub fn TextLine.may_be_headline(self) -> Bool {
  @heading is not none and not without_view_words(@spelling).is_empty()
}
