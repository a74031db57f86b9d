// The answer for a crawl: its documents, each with an address, aliases and reasons.
import json { Json }
import printf
import ./crawl { SavedPage }
import ./decision { Decision }
import ./page { PageId }
import ./reasons { Reason, explain }

pub data Document is Json { address: Text, reasons: List<Reason>, aliases: List<Alias> }
pub data Alias { address: Text, reasons: List<Reason> }

// Returns a crawl's documents, sorted by address.
pub fn documents(take saved: List<SavedPage>) -> List<Document> {
  (pages, overlaps) = page.examine(saved)
  decided = decision.decide(pages, overlaps)
  var found = List<Document>()
  for id in 0..decided.grouping.pages.size {
    if decided.grouping.is_chosen(id) { found.push(describe_document(decided, id)) }
  }

  found
}

fn describe_document(decided: Decision, chosen: PageId) -> Document {
  pages = decided.grouping.pages
  aliases = decided.grouping.aliases(chosen)
    .sorted()
    .map(id => Alias { address: pages[id].listed_as, reasons: explain(decided, id) })

  Document { address: pages[chosen].listed_as, reasons: explain(decided, chosen), aliases }
}

pub fn Document.json_line(self) -> Text { "{json.encode(self)}\n" }

pub fn Document.outline(self) -> Text {
  var text = line(0, @address)
  for reason in @reasons { text.add(line(1, "- {reason.message}")) }
  for alias in @aliases {
    text.add(line(1, "alias {alias.address}"))
    for reason in alias.reasons { text.add(line(2, "- {reason.message}")) }
  }

  text
}

// Addresses come from other people's pages, and mustn't send commands to a terminal.
fn line(depth: Size, text: Str) -> Text {
  "{"  ".repeat(depth)}{printf.replace_control_chars(text)}\n"
}
