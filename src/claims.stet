// Weighs what each page claims about its preferred address against the content.
import ./declarations { Link }
import ./page { Page, PageId }
import ./sameness { Difference }

pub type Verdict =
  | silent
  | names_itself
  | moved(PageId)  // It's a notice, which has no text to test.
  | confirmed(PageId)
  | refuted(PageId, Difference)
  | careless(PageId, wrong: Int)  // The text agrees, but the site says the same of other pages.
  | conflicting
  | not_in_crawl(Text)
  | only_redirects(Text)  // The address leads to notices, and never to a page with text.

// Returns the other page that this one is believed to give way to.
pub fn Verdict.target(self) -> PageId? {
  match self {
    :moved(target) | :confirmed(target) => target
    :silent | :names_itself | :refuted(_, _) | :careless(_, _) => none
    :conflicting | :not_in_crawl(_) | :only_redirects(_) => none
  }
}

pub fn weigh(pages: [Page]) -> List<Verdict> {
  var verdicts = List.filled_by(pages.size, id => weigh_one(pages, id))
  distrust_careless_sites(pages, edit verdicts)
  verdicts
}

fn weigh_one(pages: [Page], id: PageId) -> Verdict {
  if pages[id].ruled_target is some(named) {
    return weigh_link(pages, id, Link { text: pages[named].address.text, page: named })
  }

  declared = pages[id].declared

  // A redirect comes first, since a page that has moved often keeps its old canonical link.
  if declared.redirect is some(link) {
    if declared.is_notice and link.page is some(target) { return weigh_notice(pages, id, target) }
    return weigh_link(pages, id, link)
  }

  link = declared.canonicals.first() else return :silent
  if not declared.canonicals.all(other => lead_to_same_page(pages, link, other)) {
    return :conflicting
  }

  weigh_link(pages, id, link)
}

// A page may seem to have no text only because its post was mistaken for a sidebar.
fn weigh_notice(pages: [Page], id: PageId, target: PageId) -> Verdict {
  may_be_post = not pages[id].declared.says_moved
    and pages[id].content.lost_other_post_than(pages[target].content)
  if may_be_post { :refuted(target, :too_little_text) } else { :moved(target) }
}

fn lead_to_same_page(pages: [Page], a: Link, b: Link) -> Bool {
  (some(first), some(second)) = (a.page, b.page) else return a.text == b.text
  pages[first].landing == pages[second].landing
}

fn weigh_link(pages: [Page], id: PageId, link: Link) -> Verdict {
  named = link.page else return :not_in_crawl(link.text)
  target = pages[named].landing
  if target == id { return :names_itself }
  if pages[target].declared.is_notice { return :only_redirects(link.text) }
  difference =
    sameness.difference(pages, id, target, is_claimed: true) else return :confirmed(target)
  :refuted(target, difference)
}

data Record { right: Int = 0, wrong: Int = 0 }

// One wrong claim is a slip. More, if they outnumber the right ones, come from a template that
// names one address on every page.
fn Record.is_careless(self) -> Bool { @wrong >= 2 and @wrong > @right }

// Each site has its own record for an address, so that it can't discredit another site's claims.
// A ruling is the user's claim, and not the site's.
fn distrust_careless_sites(pages: [Page], edit verdicts: [Verdict]) {
  var records = Map<(Text, PageId), Record>()
  for id, verdict in verdicts {
    if pages[id].ruled_target is not none { continue }
    host = pages[id].address.host
    if verdict is :confirmed(target) {
      records.get_or_insert((host, target), Record {}).right += 1
    } else if verdict is :refuted(target, :text(_) | :headline(_)) {
      records.get_or_insert((host, target), Record {}).wrong += 1
    }
  }

  for id, edit verdict in verdicts {
    if pages[id].ruled_target is not none { continue }
    :confirmed(target) = verdict else continue
    record = records.get((pages[id].address.host, target)) else panic("it was counted above")
    if record.is_careless() { verdict = :careless(target, record.wrong) }
  }
}
