// Whether a page is one post or several, as far as its markup and headings show.
import ./articles { SeveralCount }
import ./content { Content, words_in }
import ./crawl { SavedPage }
import ./page { PageId }
import ./phrases { Phrases, Spelling }
import ./reader { HeadingLevel }
import ./teasers { Headlines }

const retitled_percent = 90

pub type Form =
  | plain                                    // It's one post, unless it quotes several.
  | with_teasers(own_text: Frozen<Phrases>)  // It's one post, however many it quotes.
  | several_articles(SeveralCount)           // It's at least that many posts, whatever it quotes.

pub fn Form.count_posts(self, quote_count: Int) -> Int {
  match self {
    :plain => quote_count
    :with_teasers(_) => 1
    :several_articles(count) => max(quote_count, count)
  }
}

// Returns each page's form. A retitled copy of a post with teasers is one post too.
pub fn find(contents: [Content], saved: [SavedPage]) -> List<Form> {
  claim result.size == contents.size
  claim every id, form in result {
    if form is :several_articles(count) { contents[id].articles == :several(count) }
  }

  headlines = Headlines.of(contents)
  var forms = List.filled_by(contents.size, id => find_own_form(id, contents, saved, headlines))
  copies = find_retitled(contents, id => forms[id] is :with_teasers(_))
  for (id, post) in copies {
    :with_teasers(own_text) = forms[post] else panic("only such posts were searched")
    forms[id] = :with_teasers(own_text)
  }

  // Teasers for posts that weren't crawled are known only by their markup.
  for (id, _) in find_retitled(contents, id => contents[id].articles is :trailing) {
    if forms[id] is :several_articles(_) { forms[id] = :plain }
  }

  forms
}

fn find_own_form(
  id: PageId,
  contents: [Content],
  saved: [SavedPage],
  headlines: Headlines,
) -> Form {
  if contents[id].articles is :several(count) { return :several_articles(count) }
  start = teasers.find_start(contents[id], headlines, contents) else return :plain
  :with_teasers(Frozen.of(Phrases.of(words_in(saved[id].markup.blocks[..start]))))
}

// A post is known by its title, which its print view may lack. Returns each page that isn't a post
// itself, along with a post whose headings and text it has.
fn find_retitled(contents: [Content], is_post: fn(PageId) -> Bool) -> List<(PageId, PageId)> {
  posts = List
    .filled_by(contents.size, id => id)
    .filter(id => is_post(id))
    .group_by(id => outline(contents[id]))

  var found = List<(PageId, PageId)>()
  for id, page in contents {
    if is_post(id) { continue }
    candidates = posts.get(outline(page)) else continue
    post = candidates.first_where(other => {
      page.phrases.likeness(contents[other].phrases) >= retitled_percent
    })

    found.push((id, post else continue))
  }

  found
}

fn outline(page: Content) -> List<(Spelling, HeadingLevel)> {
  page.headings.map(heading => (heading.spelling, heading.level))
}
