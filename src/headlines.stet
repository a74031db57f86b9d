// Finds the heading that names a page, and those that lead from it to the text.
import ./content { telling_words }
import ./phrases { Spelling, Symbol, spelling }
import ./reader { HeadingLevel }
import ./text_lines { TextLine }

// What a copy may add to a headline, as in "Rye (print view)".
const view_symbols = spelling("print printable printer friendly view version mirror cached")

pub data Heading {
  block: Size,
  text: Text,
  spelling: Spelling,  // Without words such as "print".
  level: HeadingLevel,
  words_before: Size,
}

pub fn without_view_words(heading: Spelling) -> Spelling {
  heading.filter(symbol => not view_symbols.has(symbol))
}

pub fn find_lead_in(lines: [TextLine]) -> List<Heading> {
  var lead_in = List<Heading>(), word_count = 0
  for line in lines {
    if line.as_heading() is some(heading) {
      lead_in.push(heading)
    } else {
      word_count += line.word_count
      if word_count >= telling_words { break }
    }
  }

  lead_in
}

// Returns the headings that the title repeats, or else the first at the top level. The longest of
// them is the headline.
pub fn find_names(title: Spelling, lines: [TextLine]) -> List<Int> {
  headings = List.filled_by(lines.size, at => at).filter(at => lines[at].may_be_headline())
  in_title = headings.filter(at => has_run(title, lines[at].spelling))
  if not in_title.is_empty() { return in_title }
  top = headings.min_by(at => lines[at].heading else panic("only headings were kept"))
  if top is some(at) { [at] } else { [] }
}

pub fn has_run(text: [Symbol], run: [Symbol]) -> Bool {
  for at in 0..text.size - run.size + 1 {
    if text[at..at + run.size] == run { return true }
  }

  false
}
