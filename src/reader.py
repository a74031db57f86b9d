"""The Python side of reader.stet."""
import codecs
import re
import zlib
from collections import Counter
from dataclasses import dataclass
from html.parser import HTMLParser

from stet import Alternate, Block, Dropped, Markup

HEADINGS = {f"h{level}": level for level in range(1, 7)}
BLOCKS = set(HEADINGS) | set(
    """address article aside blockquote button caption center dd details dialog div dl dt fieldset
    figcaption figure footer form header li main nav ol p pre section select summary table td th tr
    ul""".split()
)
# Elements whose text and links aren't the page's own.
UNREAD = set("iframe noembed noframes noscript script style svg template textarea".split())
# The open elements that a start tag closes, besides a paragraph.
IMPLIED_ENDS = {
    "li": {"li"},
    "dd": {"dd", "dt"},
    "dt": {"dd", "dt"},
    "td": {"td", "th"},
    "th": {"td", "th"},
    "tr": {"td", "th", "tr"},
}

# A page's frame is what surrounds its content. It's known by a tag, or by a role, class or id.
FRAME_TAGS = {"aside", "button", "dialog", "footer", "nav", "select"}
# A bare "comment" isn't among the names, since a forum's threads are made of those.
FRAME_NAMES = set(
    """banner breadcrumb breadcrumbs comment-list commentlist comments comments-area complementary
    contentinfo footer masthead menu nav navbar navigation sidebar site-footer site-header""".split()
)
CONTENT_NAMES = {"content", "main", "page", "post", "wrapper"}
# A <header> inside one of these is a post's, and not the site's.
ENTRY_TAGS = {"article", "section"}
ENTRY_NAMES = {"entry", "post"}

COMMENT = re.compile(r"<!--(-?>|.*?(--!?>|\Z))", re.S)
# In an attribute, browsers leave "&region=2" as it is, where html.parser makes it "®ion=2".
BARE_AMPERSAND = re.compile(r"&(?!#|\w+;)")


def attributes_in(start_tag):
    found = []
    parser = HTMLParser()
    parser.handle_starttag = lambda _, attrs: found.extend(attrs)
    parser.feed(start_tag)
    return found


def take_text(pieces):
    text = " ".join("".join(pieces).split())
    pieces.clear()
    return text


@dataclass
class Element:
    """A block element that's still open."""

    tag: str
    place: int = 0
    first_block: int = 0
    heading: int | None = None
    article: int | None = None
    in_main: bool = False
    in_entry: bool = False
    is_frame: bool = False
    holds_main: bool = False
    holds_element: bool = False
    unnamed_boxes: int = 0

    def block(self, text):
        return Block(text=text, place=self.place, heading=self.heading, article=self.article)

    def place_for_child(self, tag, attributes):
        """The posts on a tag page share one place, though they're named post-1 and post-2."""
        names = attributes.get("class", "").split() or attributes.get("id", "").split()
        step = tag
        if names:
            step += "." + re.sub(r"\d", "", names[0])
        elif tag in ("div", "td"):
            self.unnamed_boxes += 1
            step += f"#{self.unnamed_boxes}"
        return zlib.crc32(f"/{step}".encode(), self.place)


class PageParser(HTMLParser):
    def __init__(self, heeds_main):
        super().__init__()
        self.heeds_main = heeds_main
        self.title = self.base = self.refresh = None
        self.languages = {"html": "", "body": ""}
        self.canonicals, self.alternates, self.robots = [], [], []
        self.blocks = []  # Each is a Block, and whether it's in the main element.
        self.dropped = []  # Each is a Dropped, and whether it was in the main element.
        self.pieces = []  # The text since the last block ended.
        self.stack = [Element("")]
        self.open_tags = Counter()
        self.mains = []
        self.unread_tag, self.unread_depth = None, 0
        self.unread_pieces = []

    def handle_starttag(self, tag, attrs):
        if BARE_AMPERSAND.search(written := self.get_starttag_text()):
            attrs = attributes_in(BARE_AMPERSAND.sub("&amp;", written))
        # Of two attributes with one name, the first counts.
        attributes = {name: value or "" for name, value in reversed(attrs)}
        if tag not in BLOCKS:  # A block may first close the open element.
            self.stack[-1].holds_element = True
        if self.unread_depth:
            self.unread_depth += tag == self.unread_tag
        elif tag in UNREAD:
            self.unread_tag, self.unread_depth = tag, 1
        elif tag in BLOCKS:
            self.open_element(tag, attributes)
        elif tag in ("br", "hr"):
            self.pieces.append(" ")
        elif tag == "title":
            self.end_block()
        else:
            self.note_declaration(tag, attributes)

    def handle_endtag(self, tag):
        if self.unread_depth:
            self.unread_depth -= tag == self.unread_tag
            if not self.unread_depth:
                self.drop_unread()
        elif tag == "title":
            text = take_text(self.pieces)
            self.title = self.title or text
        elif self.open_tags[tag]:
            self.end_block()
            while (element := self.pop()).tag != tag:
                pass
            # Only its own end tag drops a frame. One that was left open has swallowed the content.
            if element.is_frame and not element.holds_main:
                self.drop_frame(element)
            elif element.heading and len(self.blocks) == element.first_block + 1:
                # Its text may be inside another block, as in <h2><div>.
                block, in_main = self.blocks[-1]
                self.blocks[-1] = (element.block(block.text), in_main)

    def handle_data(self, data):
        if not self.unread_depth:
            self.pieces.append(data)
        elif self.cdata_elem not in ("script", "style"):
            self.unread_pieces.append(data)

    def parse_comment(self, i, report=1):
        """A comment may run to the page's end. html.parser takes quadratic time to make it text."""
        return COMMENT.match(self.rawdata, i).end()

    def parse_marked_section(self, i, report=1):
        """Browsers read <![...]> as a comment, where html.parser raises an error for most."""
        return self.parse_bogus_comment(i, report)

    def note_declaration(self, tag, attributes):
        link = attributes.get("href", "").strip()
        if tag in self.languages:
            language = attributes.get("lang") or attributes.get("xml:lang", "")
            self.languages[tag] = self.languages[tag] or language
        elif tag == "base" and link:
            self.base = self.base or link
        elif tag == "meta":
            if attributes.get("http-equiv", "").strip().lower() == "refresh":
                self.refresh = self.refresh or attributes.get("content")
            if attributes.get("name", "").strip().lower() == "robots":
                self.robots.append(attributes.get("content", ""))
        elif tag in ("link", "a") and link:
            relations = attributes.get("rel", "").lower().split()
            if "alternate" in relations and "hreflang" in attributes:
                self.alternates.append(Alternate(language=attributes["hreflang"], link=link))
            # One that's inside the content was pasted there, along with someone else's markup.
            if "canonical" in relations and tag == "link" and len(self.stack) == 1:
                self.canonicals.append(link)

    def open_element(self, tag, attributes):
        self.end_block()
        while self.stack[-1].tag == "p" or self.stack[-1].tag in IMPLIED_ENDS.get(tag, ()):
            self.pop()

        parent = self.stack[-1]
        parent.holds_element = True
        names = " ".join(attributes.get(key, "") for key in ("role", "class", "id")).lower().split()
        is_main = self.heeds_main and "main" in (tag, attributes.get("role"))
        is_entry = tag in ENTRY_TAGS or not ENTRY_NAMES.isdisjoint(names)
        is_site_header = tag == "header" and not parent.in_main and not parent.in_entry
        is_named_frame = not FRAME_NAMES.isdisjoint(names) and CONTENT_NAMES.isdisjoint(names)
        is_frame = tag in FRAME_TAGS or is_site_header or (is_named_frame and tag not in HEADINGS)
        starts_article = tag == "article" and parent.article is None
        self.open_tags[tag] += 1
        self.stack.append(
            Element(
                tag,
                place=parent.place_for_child(tag, attributes),
                first_block=len(self.blocks),
                heading=HEADINGS.get(tag),
                article=len(self.blocks) if starts_article else parent.article,
                in_main=is_main or parent.in_main,
                in_entry=is_entry or parent.in_entry,
                is_frame=is_frame,
                holds_main=is_main,
            )
        )
        if is_main:
            self.mains.append(self.stack[-1])

    def pop(self):
        element = self.stack.pop()
        self.open_tags[element.tag] -= 1
        self.stack[-1].holds_main |= element.holds_main
        return element

    def drop_frame(self, frame):
        self.drop([block for block, _ in self.blocks[frame.first_block :]], frame.in_main)
        del self.blocks[frame.first_block :]

    def drop_unread(self):
        if text := take_text(self.unread_pieces):
            at = self.stack[-1]
            self.drop([at.block(text)], at.in_main)

    def drop(self, blocks, in_main):
        if text := "".join(block.text for block in blocks):
            headings = [block.text for block in blocks if block.heading]
            part = Dropped(hash=zlib.crc32(text.encode()), char_count=len(text), headings=headings)
            self.dropped.append((part, in_main))

    def end_block(self):
        if text := take_text(self.pieces):
            at = self.stack[-1]
            self.blocks.append((at.block(text), at.in_main))

    def read(self, text):
        self.feed(text)
        self.close()
        self.end_block()
        self.drop_unread()
        return self

    def is_skip_target(self, main):
        """An empty main element just above a heading only marks where the content begins."""
        if main.holds_element or main.first_block == len(self.blocks):
            return False
        block, in_main = self.blocks[main.first_block]
        return block.heading is not None and not in_main

    def markup(self):
        has_main = bool(self.mains)
        # Unlabeled text outside the main element may be the post, so it counts as a loss.
        outside = [block for block, in_main in self.blocks if in_main != has_main]
        self.drop(outside, in_main=True)
        return Markup(
            title=self.title or "",
            language=self.languages["html"] or self.languages["body"],
            base=self.base,
            canonicals=self.canonicals,
            refresh=self.refresh,
            alternates=self.alternates,
            robots=self.robots,
            blocks=[block for block, in_main in self.blocks if in_main == has_main],
            dropped=[part for part, in_main in self.dropped if in_main == has_main],
            outside_main=outside if self.refresh else [],
        )


def decode(saved):
    """UTF-8 beats the declared charset, since crawlers often convert a page and leave its tag."""
    if saved.startswith((codecs.BOM_UTF16_LE, codecs.BOM_UTF16_BE)):
        return saved.decode("utf-16", "replace")
    try:
        # This decoder allows a file that was cut off inside its last character.
        return codecs.getincrementaldecoder("utf-8-sig")().decode(saved)
    except UnicodeError:
        pass
    if declared := re.search(rb"""<meta[^<>]*charset\s*=[\s"']*([\w-]+)""", saved, re.I):
        charset = declared[1].decode()
        try:
            # The tag was read as ASCII, so a charset such as UTF-16 can't be right.
            if b"<meta +\\n".decode(charset) == "<meta +\\n":
                return saved.decode(charset, "replace")
        except (LookupError, UnicodeError):
            pass
    return saved.decode("windows-1252", "replace")


def without_unfinished_tag(text):
    """Browsers drop a tag that never ends. html.parser takes quadratic time to make it text."""
    unfinished = re.compile(r"<[a-zA-Z/!?]").search(text, text.rfind(">") + 1)
    return text[: unfinished.start()] if unfinished else text


def parse(saved: bytes) -> Markup:
    text = without_unfinished_tag(decode(saved))
    parser = PageParser(heeds_main=True).read(text)
    if parser.mains and all(parser.is_skip_target(main) for main in parser.mains):
        # It's read again, since a frame that holds a main element wasn't dropped.
        parser = PageParser(heeds_main=False).read(text)
    return parser.markup()
