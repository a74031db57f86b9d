// The posts of a generated blog, for the other tests. What those expect comes from how each page
// was made.
import ./crawl { SavedPage }
import ./layouts { Layout }
import ./samples { canonical, prose, saved }

pub type Topic = rye | oat | malt | corn
pub type Level = Int where 1 <= it <= 3

pub const post_words = 200

pub const suggested = [Topic.oat, :malt, :corn]

pub fn heading(level: Int, text: Str) -> Text { "<h{level}>{text}</h{level}>" }

pub fn Topic.entry(self, level: Int, word_count: Size) -> Text {
  heading(level, "On {@name}") + prose(@name, word_count)
}

pub fn Topic.title(self) -> Text { "<title>On {@name} - Crumb</title>" }

pub fn Topic.link(self) -> Text { "/2024/05/{@name}" }

// Three long teasers leave a print view just over 70% of the text, and three short ones over 80%.
pub table PrintView | teaser_words: Size {
  missing           | 25
  with_claim        | 25
  without_claim     | 12
  with_teasers      | 25
}

pub data Post { suggested: List<Topic>, print_view: PrintView }

pub fn Post.pages(self, topic: Topic, level: Level, layout: Layout) -> List<SavedPage> {
  own = topic.title() + topic.entry(level, post_words)
  teasers = Topic.all
    .filter(other => other != topic and @suggested.has(other))
    .map(other => other.entry(level + 1, @print_view.teaser_words))
    .join("")
  post = saved(topic.link(), layout.around("blog", own + teasers))
  print_view = match @print_view {
    :missing => return [post]
    :with_claim => canonical(topic.link()) + own
    :without_claim => own
    :with_teasers => own + teasers
  }

  [post, saved("{topic.link()}/print", print_view)]
}

pub fn pages_of(posts: [Post; 4], level: Level, layout: Layout) -> List<SavedPage> {
  Topic.all.flat_map(topic => posts[Int(topic)].pages(topic, level, layout))
    + layout.other_pages("blog", 3)
}
