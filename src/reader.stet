// Reads a saved page with Python's html.parser. reader.py answers the port. It reports what the
// markup says, with links as they were written, and leaves it to the Stet code what to believe.
import glue

pub type HeadingLevel = Int where 1 <= it <= 6

// A paragraph, a heading, a list item or the like.
pub data Block {
  text: Text,
  place: u32 = 0,  // The same for blocks in the same part of a layout, on any page.
  heading: HeadingLevel? = none,
  article: Size? = none,  // Which outermost <article> it's in.
}

// A part of a page whose text isn't compared, such as a sidebar. `hash` is of that text.
pub data Dropped { hash: u64, char_count: Size, headings: List<Text> }

pub data Alternate { language: Text, link: Text }

pub data Markup {
  title: Text = "",
  language: Text = "",
  base: Text? = none,
  canonicals: List<Text> = [],
  refresh: Text? = none,  // As written, such as "0; url=/new".
  alternates: List<Alternate> = [],
  robots: List<Text> = [],   // The content of each robots tag, such as "noindex, follow".
  blocks: List<Block> = [],  // Without what's marked as a menu, a sidebar, a footer or comments.
  dropped: List<Dropped> = [],
  // The unlabeled text that a main element hides. It's only kept for a page with a refresh.
  outside_main: List<Block> = [],
}

pub port Reader {
  parse(saved: [u8]) readonly -> Markup fails glue.LibraryError
}
