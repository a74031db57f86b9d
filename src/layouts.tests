// What made-up sites put around their posts. It's longer than any of the posts, so if it were left
// in, different posts would look alike.
import ./crawl { SavedPage }
import ./report { Document }
import ./samples { prose, saved }

pub type Site = blog | planet

pub table Layout | is_labeled: Bool {
  plain          | true
  by_tags        | true
  by_names       | true
  with_main      | true
  boxes          | false
  columns        | false
}

pub fn Layout.around(self, site: Str, post: Str) -> Text {
  name = "<h1>The {site}</h1>"
  menu = "<ul><li>Home<li>Archive<li>About me</ul>"
  side = "<h3>About</h3>{prose(site, 300)}"
  end = prose("legal", 15)
  match self {
    :plain => post
    :by_tags => "<header>{name}</header><nav>{menu}</nav><article>{post}</article>"
      + "<aside>{side}</aside><footer>{end}</footer>"
    :by_names => "<div id=masthead>{name}</div><div class='page sidebar'>{post}"
      + "<div id=comments>{prose("thanks")}</div></div><div role=complementary>{side}</div>"
    :with_main => "{name}{menu}<div class=sidebar><main>{post}</main>{side}</div>{end}"
    :boxes => "{name}{menu}<div>{post}</div><div>{side}</div>{end}"
    :columns => "<table><tr><td>{name}{menu}{side}<td>{post}</table>{end}"
  }
}

// Returns unrelated posts, if it takes those to show that the layout is the site's template.
pub fn Layout.other_pages(self, site: Str, count: Size) -> List<SavedPage> {
  if @is_labeled { return [] }
  List.filled_by(count, n => {
    saved("//{site}.example/other/{n}", @around(site, prose("{site}{n}x", 10)))
  })
}

// Leaves out those other pages, unless something was merged with one.
pub fn documents(pages: [SavedPage]) -> List<Document> {
  samples.documents(pages)
    .filter(found => not (found.address.contains("/other/") and found.aliases.is_empty()))
}
