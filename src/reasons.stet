// Says in words why each page ended up where it did.
import ./decision { Decision, Move }
import ./page { Page, PageId }
import ./preference { Merit }
import ./sameness { Difference }

pub data Reason { code: Code, message: Text }

pub type Code =
  | only_copy
  | preferred
  | claim_loop
  | same_text
  | canonical
  | redirect
  | claim_refused
  | translation
  | roundup
  | ruling
  | noindex

fn Reason.new(code: Code, take message: Text) -> Reason { Reason { code, message } }

pub fn explain(decided: Decision, id: PageId) -> List<Reason> {
  pages = decided.grouping.pages
  page = pages[id]
  first = if decided.moves[id] is some(move) {
    explain_move(pages, id, move)
  } else {
    explain_placement(decided, id)
  }

  var reasons: List<Reason> = [first]
  if page.declared.says_noindex and decided.grouping.is_chosen(id) {
    reasons.push(Reason(:noindex, "asks not to be indexed"))
  }

  if decided.placement(id) is :alone and decided.preference.is_on_loop(id) {
    reasons.push(Reason(:claim_loop, "the claims form a loop, which was broken here"))
  }

  if refusal(decided, id) is some(why) {
    reasons.push(Reason(:claim_refused, "{name_claim(page)} was not followed: {why}"))
  }

  if not page.translations.is_empty() {
    others = list_addresses(pages, page.translations)
    reasons.push(Reason(:translation, "kept apart from its translations: {others}"))
  }

  if page.roundup is some(roundup) { reasons.push(explain_roundup(decided, roundup.quoted)) }

  if not page.ruled_apart.is_empty() {
    others = list_addresses(pages, page.ruled_apart)
    reasons.push(Reason(:ruling, "kept apart by your rulings from: {others}"))
  }

  reasons
}

fn explain_roundup(decided: Decision, quoted: [PageId]) -> Reason {
  var message = "kept apart from the posts that it quotes"
  posts = Set.of(quoted.map(id => decided.grouping.chosen[id]))
  if not posts.is_empty() {
    message.add(": {list_addresses(decided.grouping.pages, posts)}")
  }

  Reason(:roundup, message)
}

fn list_addresses(pages: [Page], ids: Set<PageId>) -> Text {
  ids.keys().sorted().map(id => pages[id].listed_as).join(", ")
}

fn explain_placement(decided: Decision, id: PageId) -> Reason {
  pages = decided.grouping.pages
  match decided.placement(id) {
    :alone => explain_choice(decided, id)
    :by_claim(target) => explain_claim(pages[id], pages[target])
    :copy_of(original) => explain_copy(pages[id], pages[original])
  }
}

fn explain_move(pages: [Page], id: PageId, move: Move) -> Reason {
  match move {
    :took_from(_, :list) => Reason(:preferred, Merit.own_page.explanation)
    :took_from(loser, :ruling) =>
      Reason(:ruling, "was chosen over {pages[loser].listed_as} by your rulings")
    :took_from(loser, :noindex) =>
      Reason(:noindex, "was chosen over {pages[loser].listed_as}, which asks not to be indexed")
    :gave_way_to(winner) => explain_copy(pages[id], pages[winner])
  }
}

fn explain_copy(page: Page, other: Page) -> Reason {
  Reason(:same_text, "shares {page.likeness(other)}% of the text with {other.listed_as}")
}

fn explain_choice(decided: Decision, chosen: PageId) -> Reason {
  rivals = decided.preference.best_first(decided.grouping.aliases(chosen))
  runner_up = rivals.first() else return Reason(:only_copy, "the only copy")
  Reason(:preferred, decided.preference.deciding_merit(chosen, runner_up).explanation)
}

fn explain_claim(claimant: Page, target: Page) -> Reason {
  evidence: Text = if claimant.declared.is_notice {
    "has no text of its own"
  } else {
    "shares {claimant.likeness(target)}% of the text"
  }

  if claimant.ruled_target is not none {
    Reason(:ruling, "is a copy of {target.listed_as} by your rulings, and {evidence}")
  } else if claimant.declared.redirect is none {
    Reason(:canonical, "names {target.listed_as} as canonical, and {evidence}")
  } else {
    Reason(:redirect, "redirects to {target.listed_as}, and {evidence}")
  }
}

fn name_claim(claimant: Page) -> Str {
  if claimant.ruled_target is not none { return "your ruling" }
  if claimant.declared.redirect is none { "its canonical link" } else { "its redirect" }
}

// Returns why a page's claim wasn't followed, or none if it was or there is none.
fn refusal(decided: Decision, id: PageId) -> Text? {
  grouping = decided.grouping
  match decided.verdicts[id] {
    :silent | :names_itself => none
    :conflicting => "the page names several different addresses"
    :not_in_crawl(address) => "{address} is not in the crawl"
    :only_redirects(address) => "{address} leads only to redirects"
    :careless(target, wrong) =>
      "{wrong} pages on its site with other text also name {grouping.pages[target].listed_as}"
    :refuted(target, difference) => describe(difference, grouping.pages[target])
    :moved(target) | :confirmed(target) => {
      if grouping.chosen[id] == grouping.chosen[target] { return none }
      objection = grouping.objection(id, target)
        else return "{grouping.pages[target].listed_as} could not join this document"
      describe(objection.difference, grouping.pages[objection.other])
    }
  }
}

fn describe(difference: Difference, other: Page) -> Text {
  match difference {
    :language => "{other.listed_as} is declared to be in another language"
    :roundup => "it does not hold the same posts as {other.listed_as}"
    :too_little_text => "there is too little text to compare it with {other.listed_as}"
    :dropped_text => "too much text was dropped to compare it with {other.listed_as}"
    :text(likeness) => "it shares only {likeness}% of the text with {other.listed_as}"
    :headline(likeness) =>
      "{other.listed_as} has another headline, and only {likeness}% of the same text"
    :ruled_apart => "your rulings keep it apart from {other.listed_as}"
  }
}
