// Whole reports on text that has no spaces between its words.
import random
import ./samples { canonical, content_of, outline, prose, results, saved }

const thai_words = """
  ขนมปัง หนาว ทะเล หนังสือ อาหาร ขาย กิน ซื้อ เดินทาง รถไฟ โรงเรียน เมือง เขียน เล็ก บ้าน เพื่อน ถนน ใหญ่ ตอนเช้า ร้อน
  ดอกไม้ ครอบครัว กลางคืน ชอบ ต้นไม้ อากาศ ทำงาน แม่น้ำ สะพาน อ่าน พรุ่งนี้ ตลาด อร่อย วันนี้ นอน สวยงาม ภูเขา และ ผลไม้ กาแฟ
  """

// Returns positions in a list of forty words.
fn draw(seed: u64, word_count: Size) -> List<Int> {
  var rng = random.new(seed)
  List.filled_by(word_count, _ => rng.below(40))
}

test "the same forty Thai words in unrelated orders are different texts" {
  vocabulary = thai_words.words().list()
  texts = [u64(1), 2].map(seed => {
    draw(seed, 1500).chunks(50).map(part => "<p>{part.map(at => vocabulary[at]).join("")}").join("")
  })

  expect outline([
    saved("https://siam.example/a", texts[0]),
    saved("https://siam.example/b", texts[1]),
    saved("https://siam.example/a?print=1", texts[0]),
  ])
    == [
      "https://siam.example/a",
      "  - looks least like a print view, a tag page or a mirror",
      "  alias https://siam.example/a?print=1",
      "    - shares 100% of the text with https://siam.example/a",
      "https://siam.example/b",
      "  - the only copy",
    ]
}

test "two sites that only ask in Thai to wait aren't copies of each other" {
  expect outline([
    saved("https://ann.example/", "<title>Ann</title><p>กำลังโหลด กรุณารอสักครู่</p>"),
    saved("https://bob.example/", "<title>Bob</title><p>กำลังโหลด กรุณารอสักครู่</p>"),
  ]) == ["https://ann.example/", "  - the only copy", "https://bob.example/", "  - the only copy"]
}

// Thai has its real words, and the others have five of these letters to a word.
table Script | letters: Str {
  english    | "abcdefghijklmnopqrstuvwxyz"
  thai       | ""
  lao        | "ກຂຄງຈຊຍດຕຖທນບປຜພມລວສຫອະາິີຸູ່້"
  khmer      | "កខគងចជញដណតថទនបពមយរលសហអាិីុូេំ្"
  burmese    | "ကခဂငစဆညတထဒနပဖဘမယရလဝသဟအာိီုူေး်"
}

fn Script.write(self, text: [Int]) -> Text {
  var vocabulary = thai_words.words().map(word => "{word}")
  if self != :thai {
    letters = @letters.char_list()
    var rng = random.new(1)
    for edit word in vocabulary {
      word = List.filled_by(5, _ => "{letters[rng.below(letters.size)]}").join("")
    }
  }

  text.map(at => vocabulary[at]).join(if self == :english { " " } else { "" })
}

fn likeness(a: Str, b: Str) -> Int { content_of(a).phrases.likeness(content_of(b).phrases) }

type Length = Int where 200 <= it <= 1500
type Percent = Int where 0 <= it <= 100

test "a text has about as many words in any script as in English" (
  script: Script,
  seed: u64,
  length: Length,
) {
  word_count = content_of(script.write(draw(seed, length))).word_count
  expect 4 * length <= 5 * word_count <= 6 * length
}

test "two texts share about as much in any script as in English" (
  script: Script,
  seed: u64,
  length: Length,
  shared: Percent,
  is_rest_english: Bool,
) {
  common = draw(seed, length * shared / 100)
  rests = [seed +% 1, seed +% 2].map(own => draw(own, length - common.size))
  rest_script = if is_rest_english { Script.english } else { script }
  texts = rests.map(rest => "{script.write(common)} {rest_script.write(rest)}")
  originals = rests.map(rest => Script.english.write(common + rest))
  expect (likeness(texts[0], texts[1]) - likeness(originals[0], originals[1])).abs() <= 15
}

type LineLength = Int where 1 <= it <= 60

test "a copy is merged in any script, whatever it adds in front and wherever it breaks its lines" (
  script: Script,
  seed: u64,
  line_words: LineLength,
) {
  text = draw(seed, 100)
  lines = text.chunks(line_words).map(line => script.write(line))
  copied = script.write(draw(seed +% 1, each(0..4))) + " " + lines.join(each(" ", "<br>", "<p>"))
  expect results([saved("/a", script.write(text)), saved("/a/print", copied)]) == ["/a /a/print"]
}

test "in any script, a list quotes its posts, and a long post quotes no others" (
  script: Script,
  seed: u64,
) {
  headlines = List.filled_by(3, at => script.write([2 * at, 2 * at + 1]))
  texts = List.filled_by(3, at => draw(seed +% u64(at), if at == 0 { 1500 } else { 50 }))
  posts = List.filled_by(3, at => {
    "<title>{headlines[at]}</title><h1>{headlines[at]}</h1><p>{script.write(texts[at])}</p>"
  })

  excerpt = "<h2>{headlines[1]}</h2><p>{script.write(texts[1][..20])}</p>"
  pages = [
    saved("/0", posts[0] + each("", excerpt)),
    saved("/0/print", canonical("/0") + posts[0]),
    saved("/1", posts[1]),
    saved("/2", posts[2]),
    saved("/tag", "<h1>Bread</h1><h2>{headlines[0]}</h2><p>{script.write(texts[0])}</p>{excerpt}"),
  ]
  expect results(pages) == ["/0 /0/print", "/1", "/2", "/tag"]
  expect samples.reasons_for("/tag", pages)[1] == "kept apart from the posts that it quotes: /0, /1"
}

test "a Thai headline is found in a title or an address, whatever is around it or between its words" {
  (title, slug) = each(("วิธีทำขนมปังอร่อยที่บ้าน", "12345"), ("Crumb", "ขนมปัง-อร่อย"))
  body = "<h2>ขนมปังอร่อย</h2>{prose("rye")}"
  expect results([
    saved("/", "<title>Crumb</title>{body}"),
    saved("/{slug}", "<title>{title}</title>{body}"),
    saved("/{slug}?from=feed", "<title>ขนมปัง อร่อย</title>{body}"),
  ]) == ["/{slug} / /{slug}?from=feed"]
}
