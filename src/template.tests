import ./samples { prose, saved }

fn framed(link: Str, post: Str) -> SavedPage {
  saved(link, "<div>{prose("about")}</div><div>{post}</div>")
}

fn block_counts(take pages: List<SavedPage>) -> List<Int> {
  remove(edit pages)
  pages.map(page => page.markup.blocks.size)
}

test "a sidebar around three different posts is removed, on that site alone" {
  var pages = ["a", "b", "c", "//other.example"].map(link => framed(link, prose(link, 10)))
  remove(edit pages)
  expect pages.map(page => page.markup.blocks.size) == [1, 1, 1, 2]
  expect pages[0].markup.blocks[0].text.starts_with("a0 a1")
}

test "a post that was crawled many times is kept" {
  pages = List.filled_by(20, n => saved("/rye?visit={n}", "{prose("rye")}<div>Visitor {n}</div>"))
  expect block_counts(pages).all(count => count == 2)
}

test "a post that leads every tag page is kept" {
  tags = ["a", "b", "c"].map(tag => framed("/tag/{tag}", prose("rye") + prose(tag)))
  expect block_counts(tags + [framed("/rye", prose("rye"))]) == [2, 2, 2, 1]
}

test "a larger site may have two templates" {
  pages = List.filled_by(20, n => saved("/{n}", "{prose("side{n % 2}x")}<div>{prose("post{n}x")}"))
  expect block_counts(pages).all(count => count == 1)
}
