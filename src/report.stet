// The answer for a crawl: its documents, each with an address, aliases and reasons.
part proofs/report

import json { Json }
import printf
import ./complaints { Complaint }
import ./crawl { SavedPage }
import ./decision { Decision }
import ./grouping { Grouping, aliases_in }
import ./page { PageId }
import ./page_rulings
import ./reasons { Reason, explain }
import ./rulings { Line }
import ./stale
import ./standings

pub data Report {
  documents: List<Document>,  // Sorted by address.
  stale: List<Complaint>,
}

pub data Document is Json { address: Text, reasons: List<Reason>, aliases: List<Alias> }
pub data Alias { address: Text, reasons: List<Reason> }

spec fn addresses(document: Document) -> List<Text> {
  [document.address] + document.aliases.map(alias => alias.address)
}

spec fn are_distinct(saved: [SavedPage]) -> Bool {
  every j in 0..saved.size {
    every i in 0..j {
      saved[i].address != saved[j].address and saved[i].listed_as != saved[j].listed_as
    }
  }
}

spec fn obeys(document: Document, line: Line, saved: [SavedPage]) -> Bool {
  every a, first in saved {
    every b, second in saved {
      if a != b and line.keeps_apart(first.address, second.address) {
        not (addresses(document).has(first.listed_as) and addresses(document).has(second.listed_as))
      }
    }
  }
}

pub fn Report.of(take saved: List<SavedPage>, lines: [Line]) -> Report {
  // No page goes missing or shows twice, and no address is made up.
  claim is_permutation(
    result.documents.flat_map(document => addresses(document)),
    (old saved).map(page => page.listed_as),
  )

  // No document shows two pages that one line rules apart.
  claim if are_distinct(old saved) {
    every document in result.documents {
      every line in lines { obeys(document, line, old saved) }
    }
  }

  var (pages, overlaps) = page.examine(saved)
  page_rulings.mark(edit pages, lines)
  var decided = decision.decide(pages, overlaps)
  page_standings = standings.find(decided.grouping.pages, lines)
  decided.overrule(page_standings)
  decided.prefer_indexable(page_standings)

  // `examine` never finds that a page quotes itself, which gives what `describe` requires.
  proof grouping.quoted_posts_stay_apart(decided.grouping)
  documents = describe(decided)
  proof obeys_every_line(documents, decided.grouping, lines, old saved)
  Report { documents, stale: stale.find(decided.grouping.pages, lines) }
}

// The document has a chosen page's address, and just those of its aliases.
spec fn shows(document: Document, names: [Text], chosen: [PageId], leader: Int) -> Bool {
  names.size == chosen.size
    and 0 <= leader < chosen.size
    and chosen[leader] == leader
    and document.address == names[leader]
    and document.aliases.map(alias => alias.address)
      == aliases_in(chosen, leader).map(id => names.get(id) else "")
}

fn describe(decided: Decision) -> List<Document> {
  proved require decided.grouping.keeps_quoted_posts_apart()

  spec names = decided.grouping.pages.map(page => page.listed_as)
  spec chosen = decided.grouping.chosen
  claim every document in result {
    any leader in 0..chosen.size { shows(document, names, chosen, leader) }
  }

  claim is_permutation(result.flat_map(document => addresses(document)), names)

  var found = List<Document>()
  for id in 0..decided.grouping.pages.size {
    invariant is_permutation(
      found.flat_map(document => addresses(document)),
      names_below(names, chosen, id),
    )

    if decided.grouping.is_chosen(id) {
      document = describe_document(decided, id)
      proof one_more(found.flat_map(each => addresses(each)), document, names, chosen, id)
      found.push(document)
    } else {
      proof none_more(names, chosen, id)
    }
  }

  proof all_below(names, chosen)
  found
}

fn describe_document(decided: Decision, chosen: PageId) -> Document {
  proved require decided.grouping.chosen.get(chosen) == chosen
  claim shows(
    result,
    decided.grouping.pages.map(page => page.listed_as),
    decided.grouping.chosen,
    chosen,
  )

  pages = decided.grouping.pages
  aliases = decided.grouping.aliases(chosen)
    .map(id => Alias { address: pages[id].listed_as, reasons: explain(decided, id) })

  Document { address: pages[chosen].listed_as, reasons: explain(decided, chosen), aliases }
}

pub fn Document.json_line(self) -> Text { "{json.encode(self)}\n" }

pub fn Document.outline(self) -> Text {
  var text = line(0, @address)
  for reason in @reasons { text.add(line(1, "- {reason.message}")) }
  for alias in @aliases {
    text.add(line(1, "alias {alias.address}"))
    for reason in alias.reasons { text.add(line(2, "- {reason.message}")) }
  }

  text
}

// Addresses come from other people's pages, and mustn't send commands to a terminal.
fn line(depth: Size, text: Str) -> Text {
  "{"  ".repeat(depth)}{printf.replace_control_chars(text)}\n"
}
