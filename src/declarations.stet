// What a page declares about its address, language and indexing. Links are looked up in the crawl.
import ./address { Address }
import ./chains
import ./content { telling_words, words_in }
import ./crawl { SavedPage }
import ./page { PageId }
import ./phrases { Word, words }
import ./reader { Alternate }
import ./translations { Edition, Language }

// A slower refresh is a timeout, and not a move.
const max_redirect_seconds = 30
const max_notice_words = 50
const notice_words = words("moved redirect redirects redirected redirecting redirection")

// `text` is the address, or the link as it was written if it isn't a web address.
pub data Link { text: Text, page: PageId? }

pub data Declarations {
  canonicals: List<Link>,
  redirect: Link?,
  is_notice: Bool,   // It redirects, and says nothing more than that it has moved.
  says_moved: Bool,  // It's a notice that says so in words.
  says_noindex: Bool,
  language: Language?,
  hreflang_links: Set<(Language, Text)>,  // Unlike `editions`, these needn't have been crawled.
  editions: List<Edition>,
  own_editions: Set<Language>,  // What its hreflang links call the page itself.
} where if is_notice { redirect is not none }

// It has under 10 words, or at most 50 that include "moved" or a form of "redirect". If it has
// none, at most 50 are outside its main element.
spec fn is_bare(saved: SavedPage) -> Bool {
  text = words_in(saved.markup.blocks)
  if text.size == 0 { return words_in(saved.markup.outside_main).size <= 50 }
  text.size < 10 or (text.size <= 50 and any word in text { notice_words.has(word) })
}

pub fn Declarations.of(saved: SavedPage, ids: Map<Address, PageId>) -> Declarations {
  claim if result.is_notice { saved.markup.refresh is not none and is_bare(saved) }
  claim if result.redirect is not none and is_bare(saved) { result.is_notice }

  redirect = find_redirect(saved, ids)
  text = if redirect is none { List<Word>() } else { words_in(saved.markup.blocks) }
  says_moved = text.size <= max_notice_words and text.any(word => notice_words.has(word))
  may_hide_post = text.is_empty() and words_in(saved.markup.outside_main).size > max_notice_words
  hreflang_links = saved.markup.alternates.filter_map(alternate => {
    (try Language.parse(alternate.language), resolve(saved, alternate.link, ids).text)
  })

  Declarations {
    canonicals: saved.markup.canonicals.map(written => resolve(saved, written, ids)),
    is_notice: redirect is not none
      and (says_moved or text.size < telling_words)
      and not may_hide_post,
    says_moved,
    says_noindex: saved.markup.robots.any(content => forbids_indexing(content)),
    redirect,
    language: Language.parse(saved.markup.language),
    hreflang_links: Set.of(hreflang_links),
    editions: saved.markup.alternates.filter_map(alternate => find_edition(saved, alternate, ids)),
    own_editions: find_own_editions(saved, hreflang_links, ids),
  }
}

pub fn Declarations.differs_in_language(self, other: Declarations) -> Bool {
  if (@language, other.language) is (some(ours), some(theirs)) and ours.differs_from(theirs) {
    return true
  }

  are_editions = not @own_editions.is_empty() and not other.own_editions.is_empty()
  are_editions and not @own_editions.has_any(other.own_editions)
}

// Returns where each page's address leads, after any notices.
pub fn landings(declared: [Declarations]) -> List<PageId> {
  moves = declared.map(page => if page.is_notice { page.redirect?.page } else { none })
  chains.ends(moves).map(end => end.page)
}

fn forbids_indexing(robots: Str) -> Bool {
  robots.split(',').any(entry => entry.trim().lower_ascii() is "noindex" | "none")
}

fn resolve(saved: SavedPage, written: Str, ids: Map<Address, PageId>) -> Link {
  base = saved.address.follow(saved.markup.base else "") else saved.address
  target = base.follow(written) else return Link { text: written, page: none }
  Link { text: target.text, page: ids.get(target) }
}

fn find_edition(saved: SavedPage, alternate: Alternate, ids: Map<Address, PageId>) -> Edition? {
  language = try Language.parse(alternate.language)
  Edition { language, page: try resolve(saved, alternate.link, ids).page }
}

// A page that its links leave out is the edition that it names as canonical, crawled or not.
fn find_own_editions(
  saved: SavedPage,
  links: [(Language, Text)],
  ids: Map<Address, PageId>,
) -> Set<Language> {
  var languages = Map<Text, Set<Language>>()
  for (language, address) in links { languages.get_or_insert(address, Set()).add(language) }

  if languages.get(saved.address.text) is some(own) { return own }
  canonical = saved.markup.canonicals.first() else return Set()
  languages.get(resolve(saved, canonical, ids).text) else Set()
}

fn find_redirect(saved: SavedPage, ids: Map<Address, PageId>) -> Link? {
  link = resolve(saved, try refresh_link(try saved.markup.refresh), ids)
  if link.text == saved.address.text { none } else { link }
}

const after_delay = ascii_set(";, \t\r\n")

// Returns the link in a prompt refresh, such as "0; url=/new", in any form that browsers accept.
fn refresh_link(refresh: Str) -> Str? {
  trimmed = refresh.trim()
  delay_end = try trimmed.find_in(after_delay)
  seconds = try trimmed[..delay_end].to_float()
  if not 0.0 <= seconds <= F64(max_redirect_seconds) { return none }

  var link = trimmed[trimmed.skip(delay_end, after_delay)..]
  if link.cut('=') is (name, some(value)) and name.trim().equals_no_case_ascii("url") {
    link = value.trim()
  }

  if link.starts_with("'") or link.starts_with("\"") { link = link[1..].cut(link[0]).0 }
  if link.is_empty() { none } else { link }
}
