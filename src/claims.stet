// Weighs what each page claims about its preferred address against the content.
import ./declarations { Link }
import ./losses { lost_own_post }
import ./page { Page, PageId }
import ./sameness { Difference }

pub type Verdict =
  | silent
  | names_itself
  | moved(PageId)  // It's a notice, which has no text to test.
  | confirmed(PageId)
  | refuted(PageId, Difference)
  | careless(PageId, wrong: Int)  // The text agrees, but the site says the same of other pages.
  | conflicting
  | not_in_crawl(Text)
  | only_redirects(Text)  // The address leads to notices, and never to a page with text.

// Returns the other page that this one is believed to give way to.
pub fn Verdict.target(self) -> PageId? {
  match self {
    :moved(target) | :confirmed(target) => target
    :silent | :names_itself | :refuted(_, _) | :careless(_, _) => none
    :conflicting | :not_in_crawl(_) | :only_redirects(_) => none
  }
}

// Returns the pages that a page's believed claims lead to, as far as they stay in its document.
pub fn follow(verdicts: [Verdict], document: Set<PageId>, start: PageId) -> Set<PageId> {
  claim if verdicts.get(start) is some(verdict) and verdict.target() is none { result.is_empty() }

  var reached = Set<PageId>(), at = start
  while verdicts[at].target() is some(next) and document.has(next) and not reached.has(next) {
    reached.add(next)
    at = next
  }

  reached
}

pub fn weigh(pages: [Page]) -> List<Verdict> {
  var verdicts = List.filled_by(pages.size, id => weigh_one(pages, id))
  distrust_careless_sites(pages, edit verdicts)

  // This comes last, since a claim that fails anyway keeps its own explanation.
  for id, edit verdict in verdicts {
    if verdict is :names_itself | :moved(_) | :confirmed(_)
        and barred_target(pages, id) is some(target) {
      verdict =
        :refuted(target, sameness.difference(pages, id, target, is_claimed: true) else :ruled_apart)
    }
  }

  verdicts
}

// A ruling comes first, and then a redirect, since a page that has moved often keeps its old
// canonical link.
fn claimed_links(pages: [Page], id: PageId) -> List<Link> {
  page = pages[id]
  if page.ruled_target is some(named) {
    return [Link { text: pages[named].address.text, page: named }]
  }

  if page.declared.redirect is some(link) { [link] } else { page.declared.canonicals }
}

fn weigh_one(pages: [Page], id: PageId) -> Verdict {
  links = claimed_links(pages, id)
  link = links.first() else return :silent
  if not links.all(other => lead_to_same_page(pages, link, other)) { return :conflicting }
  if pages[id].declared.is_notice and link.page is some(target) {
    return weigh_notice(pages, id, target)
  }

  weigh_link(pages, id, link)
}

// Returns the page that this one's claim names or leads to, if the two are ruled apart.
fn barred_target(pages: [Page], id: PageId) -> PageId? {
  page = pages[id]
  named = claimed_links(pages, id).filter_map(link => link.page)
  targets = if page.declared.is_notice {
    named
  } else {
    named.map(other => pages[other].landing) + named
  }

  targets.first_where(target => page.ruled_apart.has(target))
}

// A page may seem to have no text only because its post was mistaken for a sidebar.
fn weigh_notice(pages: [Page], id: PageId, target: PageId) -> Verdict {
  may_be_post =
    not pages[id].declared.says_moved and lost_own_post(pages[id].content, pages[target].content)
  if may_be_post { :refuted(target, :too_little_text) } else { :moved(target) }
}

fn lead_to_same_page(pages: [Page], a: Link, b: Link) -> Bool {
  (some(first), some(second)) = (a.page, b.page) else return a.text == b.text
  pages[first].landing == pages[second].landing
}

fn weigh_link(pages: [Page], id: PageId, link: Link) -> Verdict {
  named = link.page else return :not_in_crawl(link.text)
  target = pages[named].landing
  if target == id { return :names_itself }
  if pages[target].declared.is_notice { return :only_redirects(link.text) }
  difference =
    sameness.difference(pages, id, target, is_claimed: true) else return :confirmed(target)
  :refuted(target, difference)
}

data Record { right: Int = 0, wrong: Int = 0 }

// One wrong claim is a slip. More, if they outnumber the right ones, come from a template that
// names one address on every page.
fn Record.is_careless(self) -> Bool { @wrong >= 2 and @wrong > @right }

// Each site has its own record for an address, so that it can't discredit another site's claims.
fn find_records(
  pages: [Page],
  verdicts: [Verdict],
  claimants: [PageId],
) -> Map<(Text, PageId), Record> {
  var records = Map<(Text, PageId), Record>()
  for id in claimants {
    host = pages[id].address.host
    if verdicts[id] is :confirmed(target) {
      records.get_or_insert((host, target), Record {}).right += 1
    } else if verdicts[id] is :refuted(target, :text(_) | :headline(_)) {
      records.get_or_insert((host, target), Record {}).wrong += 1
    }
  }

  records
}

// A `copy` is the user's claim, and not the site's. A barred claim counts for nothing, and is only
// called careless if it would have been with nothing barred.
fn distrust_careless_sites(pages: [Page], edit verdicts: [Verdict]) {
  claimants = List.filled_by(pages.size, id => id).filter(id => pages[id].ruled_target is none)
  with_barred = find_records(pages, verdicts, claimants)
  without_barred =
    find_records(pages, verdicts, claimants.filter(id => barred_target(pages, id) is none))
  for id in claimants {
    :confirmed(target) = verdicts[id] else continue
    records = if barred_target(pages, id) is none { without_barred } else { with_barred }
    record = records.get((pages[id].address.host, target)) else panic("it was counted above")
    if record.is_careless() { verdicts[id] = :careless(target, record.wrong) }
  }
}
