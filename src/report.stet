// Puts a decision into words.
import printf
import ./crawl { SavedPage }
import ./decision { Decision }
import ./page { PageId }

pub data Document { address: Text, reasons: List<Reason>, aliases: List<Alias> }
pub data Alias { address: Text, reasons: List<Reason> }
pub data Reason { code: Code, message: Text }

pub type Code = only_copy | preferred | same_text

// Returns a crawl's documents, sorted by address.
pub fn documents(take saved: List<SavedPage>) -> List<Document> {
  (pages, overlaps) = page.examine(saved)
  decided = decision.decide(pages, overlaps)
  var found = List<Document>()
  for id in 0..decided.grouping.pages.size {
    if decided.grouping.is_chosen(id) { found.push(describe_document(decided, id)) }
  }

  found
}

fn describe_document(decided: Decision, chosen: PageId) -> Document {
  pages = decided.grouping.pages
  aliases = aliases_of(decided, chosen)
    .sorted()
    .map(id => Alias { address: pages[id].listed_as, reasons: explain(decided, id) })

  Document { address: pages[chosen].listed_as, reasons: explain(decided, chosen), aliases }
}

fn aliases_of(decided: Decision, chosen: PageId) -> List<PageId> {
  decided.grouping.members[chosen].filter(id => id != chosen)
}

fn Reason.new(code: Code, take message: Text) -> Reason { Reason { code, message } }

fn explain(decided: Decision, id: PageId) -> List<Reason> { [explain_placement(decided, id)] }

fn explain_placement(decided: Decision, id: PageId) -> Reason {
  pages = decided.grouping.pages
  match decided.placement(id) {
    :alone => explain_choice(decided, id)
    :copy_of(other) => {
      likeness = pages[id].likeness(pages[other])
      Reason(:same_text, "shares {likeness}% of its text with {pages[other].listed_as}")
    }
  }
}

fn explain_choice(decided: Decision, chosen: PageId) -> Reason {
  rivals = decided.preference.best_first(aliases_of(decided, chosen))
  runner_up = rivals.first() else return Reason(:only_copy, "the only copy")
  Reason(:preferred, decided.preference.deciding_merit(chosen, runner_up).explanation)
}

pub fn Document.outline(self) -> Text {
  var text = line(0, @address)
  for reason in @reasons { text.add(line(1, "- {reason.message}")) }
  for alias in @aliases {
    text.add(line(1, "alias {alias.address}"))
    for reason in alias.reasons { text.add(line(2, "- {reason.message}")) }
  }

  text
}

// Addresses come from other people's pages, and mustn't send commands to a terminal.
fn line(depth: Size, text: Str) -> Text {
  "{"  ".repeat(depth)}{printf.replace_control_chars(text)}\n"
}
