// Whole reports on text that has no spaces between its words.
import random
import ./samples { saved }

const thai_words = """
  ขนมปัง หนาว ทะเล หนังสือ อาหาร ขาย กิน ซื้อ เดินทาง รถไฟ โรงเรียน เมือง เขียน เล็ก บ้าน เพื่อน ถนน ใหญ่ ตอนเช้า ร้อน
  ดอกไม้ ครอบครัว กลางคืน ชอบ ต้นไม้ อากาศ ทำงาน แม่น้ำ สะพาน อ่าน พรุ่งนี้ ตลาด อร่อย วันนี้ นอน สวยงาม ภูเขา และ ผลไม้ กาแฟ
  """

// Returns positions in a list of forty words.
fn draw(seed: u64, word_count: Size) -> List<Int> {
  var rng = random.new(seed)
  List.filled_by(word_count, _ => rng.below(40))
}

fn outline(pages: [(Text, Text)]) -> List<Text> {
  documents = samples.documents(pages.map(((link, html)) => saved(link, html)))
  documents.map(found => found.outline()).join("").lines().map(line => "{line}")
}

test "the same forty Thai words in unrelated orders are different texts" {
  vocabulary = thai_words.words().list()
  texts = [u64(1), 2].map(seed => {
    draw(seed, 1500).chunks(50).map(part => "<p>{part.map(at => vocabulary[at]).join("")}").join("")
  })

  expect outline([
    ("https://siam.example/a", texts[0]),
    ("https://siam.example/b", texts[1]),
    ("https://siam.example/a?print=1", texts[0]),
  ])
    == [
      "https://siam.example/a",
      "  - looks least like a print view, a tag page or a mirror",
      "  alias https://siam.example/a?print=1",
      "    - shares 100% of the text with https://siam.example/a",
      "https://siam.example/b",
      "  - the only copy",
    ]
}

test "two sites that only ask in Thai to wait aren't copies of each other" {
  expect outline([
    ("https://ann.example/", "<title>Ann</title><p>กำลังโหลด กรุณารอสักครู่</p>"),
    ("https://bob.example/", "<title>Bob</title><p>กำลังโหลด กรุณารอสักครู่</p>"),
  ]) == ["https://ann.example/", "  - the only copy", "https://bob.example/", "  - the only copy"]
}
