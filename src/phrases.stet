// A text as the set of its three-word phrases, which is how texts are compared. Changing a word
// changes at most three phrases, and unrelated texts share almost none.
import splitmix
import unicode
import xxh

const words_in_phrase = 3

// Each phrase is kept as a 64-bit hash. Its repeats take the numbers after that, so a text that has
// it three times has its hash, the hash + 1 and the hash + 2.
pub type Phrases { pub readonly hashes: List<u64> }
  claim @hashes.strictly_sorted((a, b) => a < b)

// A hash of a word, whatever its case and the punctuation around it.
pub type Word = distinct u64

// A word's hash too, or the code of one letter where an alphabet doesn't show its words' ends.
pub type Symbol = distinct u64

// Titles and headings are compared like this, since one may begin at any letter of another.
pub type Spelling = List<Symbol>

pub fn words(text: Str) -> List<Word> { words_from(spelling(text)) }

pub fn spelling(text: Str) -> Spelling {
  folded = if text.is_ascii() { text.lower_ascii() } else { unicode.fold_full(unicode.nfkc(text)) }
  var found = List<Symbol>(), word = ""
  for char in folded.chars {
    match role_of(char) {
      :part_of_word => word.push_char(char)
      :separator => end_word(edit word, edit found)
      :whole_word => {
        end_word(edit word, edit found)
        word.push_char(char)
        end_word(edit word, edit found)
      }
      :unspaced_letter => {
        end_word(edit word, edit found)
        found.push(Symbol(u64(Int(char))))
      }
      :invisible => {}
    }
  }

  end_word(edit word, edit found)
  found
}

fn end_word(edit word: Text, edit found: Spelling) {
  if not word.is_empty() { found.push(Symbol(xxh.xxh64(word))) }
  word.clear()
}

type Role = part_of_word | whole_word | unspaced_letter | separator | invisible

fn role_of(char: Char) -> Role {
  if Int(char) < 128 {
    return if char is 'a'..='z' | '0'..='9' { :part_of_word } else { :separator }
  }

  if unicode.is_default_ignorable(char) { return :invisible }
  is_letter_mark_or_number = unicode.category(char).label[0] is 'L' | 'M' | 'N'
  if not is_letter_mark_or_number { return :separator }

  match unicode.script(char) {
    // These scripts put no spaces between words. In the first three, a character counts as one.
    :han | :hiragana | :katakana => :whole_word
    :thai | :lao | :khmer | :myanmar => :unspaced_letter
    else => :part_of_word
  }
}

// Joins a spelling's letters into words.
pub fn words_from(spelled: [Symbol]) -> List<Word> {
  var found = List<Word>()
  for at, symbol in spelled {
    if starts_word(spelled, at) {
      found.push(Word(u64(symbol)))
    } else {
      found[found.size - 1] = Word(splitmix.mix(u64(found[found.size - 1])) ^ u64(symbol))
    }
  }

  found
}

// In a run of letters, a word starts at each that comes first in the alphabet among the five around
// it. That's one in five, as in a real text, and an edit moves only the starts that are beside it.
fn starts_word(spelled: [Symbol], at: Int) -> Bool {
  if at == 0 or not is_letter(spelled[at]) or not is_letter(spelled[at - 1]) { return true }
  if at < 2 or at + 2 >= spelled.size { return false }
  around = spelled[at - 2..=at + 2]
  around.all(symbol => is_letter(symbol)) and around.find_min_by(letter => u64(letter)) == 2
}

// A word's hash is as good as never this small.
fn is_letter(symbol: Symbol) -> Bool { u64(symbol) <= 0x10ffff }

// A text that's too short to have a phrase counts as one, unless it's empty.
pub fn Phrases.of(text: [Word]) -> Phrases {
  if text.is_empty() { return Phrases { hashes: [] } }
  width = min(text.size, words_in_phrase)
  var phrases = List.filled_by(text.size - width + 1, at => hash_of(text[at..at + width]))
  phrases.sort()

  // Each repeat of a phrase gets its own hash, so that a refrain or a table counts for its length.
  // `is_within_rest` needs those to be consecutive.
  var hashes = List<u64>(), repeats: u64 = 0
  for at, phrase in phrases {
    repeats = if at > 0 and phrases[at - 1] == phrase { repeats + 1 } else { 0 }
    hashes.push(phrase +% repeats)
  }

  hashes.sort()
  hashes.dedup()
  Phrases { hashes }
}

fn hash_of(phrase: [Word]) -> u64 {
  var hash: u64 = 0
  for word in phrase { hash = splitmix.mix(hash ^ u64(word)) }
  hash
}

pub fn Phrases.count(self) -> Size { @hashes.size }

pub spec fn in_common(a: Phrases, b: Phrases) -> Int { a.hashes.count(hash => b.hashes.has(hash)) }

pub fn Phrases.has(self, hash: u64) -> Bool {
  claim result == @hashes.has(hash)

  @hashes.get(@hashes.partition_point(each => each < hash)) == hash
}

pub fn Phrases.count_shared(self, other: Phrases) -> Size {
  claim result == in_common(self, other)

  if @hashes == other.hashes { return @count() }  // Exact copies are common, and this is quicker.
  var found: Size = 0, next: Size = 0
  for at, hash in @hashes {
    invariant found == @hashes[..at].count(each => other.hashes.has(each))
    invariant if at < @hashes.size {
      every i in 0..next { other.hashes[i] < @hashes[at] }
    }

    while next < other.hashes.size and other.hashes[next] < hash { next += 1 }
    if next < other.hashes.size and other.hashes[next] == hash { found += 1 }
  }

  found
}

// Returns how much of the longer text is in the shorter, as a percentage that's rounded down. So a
// text isn't like one that merely contains it. Empty texts are like nothing.
pub fn Phrases.likeness(self, other: Phrases) -> Int {
  claim result >= 0
  claim result * max(@count(), other.count()) <= 100 * in_common(self, other)
  claim @count() == 0 or 100 * in_common(self, other) < (result + 1) * max(@count(), other.count())

  longer = max(@count(), other.count())
  if longer == 0 { 0 } else { 100 * @count_shared(other) / longer }
}

// Returns true if the other text has at least `percent` of this one's phrases.
pub fn Phrases.is_within(self, other: Phrases, percent: Int) -> Bool {
  100 * @count_shared(other) >= percent * @count()
}

// Returns true if `whole` still has at least `percent` of this one's phrases, once those of `part`
// are crossed off. This relies on repeats having consecutive hashes: if `part` has a phrase n
// times, what's left of it in `whole` starts at its hash + n.
pub fn Phrases.is_within_rest(self, whole: Phrases, part: Phrases, percent: Int) -> Bool {
  var found = 0, crossed_off: u64 = 0
  for at, hash in @hashes {
    is_repeat = at > 0 and @hashes[at - 1] +% 1 == hash
    if not is_repeat {
      crossed_off = 0
      while part.has(hash +% crossed_off) { crossed_off += 1 }
    }

    if whole.has(hash +% crossed_off) { found += 1 }
  }

  100 * found >= percent * @count()
}
