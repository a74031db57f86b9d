fn likeness(a: Str, b: Str) -> Int { Phrases.of(words(a)).likeness(Phrases.of(words(b))) }

test "case, punctuation and the spelling of accents don't change a word" {
  expect words("“It’s a CAFE\u{301}” — sour\u{ad}dough") == words("it's a café, sourdough")
  expect words("resume") != words("résumé")
}

test "scripts are split into words with or without spaces" {
  expect words("東京でRustを。").size == 5
  expect words("हिन्दी भाषा").size == 2
}

test "likeness is the share of the longer text" {
  expect likeness("a b c d e f", "a b c d e f") == 100
  expect likeness("a b c d e f", "a b c d e x") == 75
  expect likeness("a b c", "a b c d e") == 33
  expect likeness("a b c d", "d c b a") == 0
}

test "short texts are compared whole, and empty ones are like nothing" {
  expect likeness("hello", "Hello!") == 100
  expect likeness("hello", "hello world") == 0
  expect likeness("", each("", "hello")) == 0
}

test "repeated phrases count each time" { expect likeness("la la la", "la ".repeat(12)) == 10 }

type Bit = u64 where it < 2

// Crosses each phrase of one text off a list of the other's.
fn plain_count_shared(a: [Word], b: [Word]) -> Int {
  var left = List.filled_by(b.size - 2, at => copy b[at..at + 3]), found = 0
  for at in 0..a.size - 2 {
    if left.find_where(phrase => phrase == a[at..at + 3]) is some(position) {
      _ = left.remove(position)
      found += 1
    }
  }

  found
}

test "hashes agree with a plain count of phrases" (first: List<Bit>, second: List<Bit>) {
  start = List.filled(3, Word(0))
  (a, b) = (start + first.map(bit => Word(bit)), start + second.map(bit => Word(bit)))
  expect Phrases.of(a).count_shared(Phrases.of(b)) == plain_count_shared(a, b)
}

fn refrain(times: Size) -> Phrases { Phrases.of(words("la la" + " la".repeat(times))) }

test "a phrase that's crossed off counts only as often as it's left" {
  (in_whole, in_part, wanted) = (each(0..4), each(0..4), each(1..4))
  expect refrain(wanted).is_within_rest(refrain(in_whole), refrain(in_part), 100)
    == (in_whole - in_part >= wanted)
}

test "in Thai, a word starts at each letter that comes first among the five around it" {
  expect words("กำลังโหลด กรุณารอสักครู่")
    == ["กำลั", "งโหลด", "กรุ", "ณารอสั", "กครู่"].flat_map(word => words(word))
  expect words("กำลังโหลด กรุณารอสักครู่").size == 5
  expect words("ขาย 2 bread ขาย").size == 4
  expect words("ตลาด") != words("ลตาด")
}
