// The test for whether the end of a page only trails one post, as teasers, cards and comments do.
import ./reader { HeadingLevel }

const own_percent = 70

// The part of a page from some point on. `levels` are those of the headings that may begin other
// posts there.
pub data Ending { words_before: Size, page_words: Int, levels: List<HeadingLevel> }

// Returns true if 70% of the words come first, and its headings are less prominent than the post's.
pub fn Ending.trails_post(self, post_level: HeadingLevel) -> Bool {
  100 * @words_before >= own_percent * @page_words and @levels.all(level => level > post_level)
}
