import ./reader { Block, Markup }

type Topic = Int where 0 <= it <= 4

fn content_on(topics: [Topic]) -> Content {
  blocks = topics.map(n => Block { text: "a{n} b{n} c{n} d{n} e{n} f{n}" })
  Content.of(Markup { blocks })
}

test "pages that share only a little aren't candidates" {
  contents = [content_on([0, 1, 2]), content_on([0, 3, 4]), content_on([0, 1, 2])]
  expect Overlaps.of(contents).candidates(0, 80) == [2]
  expect Overlaps.of(contents).candidates(1, 80).is_empty()
}

test "no page is missed that comparing every pair would find" (texts: List<List<Topic>>) {
  contents = texts.map(topics => content_on(topics))
  overlaps = Overlaps.of(contents)
  percent = each(50, 80, 100)
  for id, content in contents {
    candidates = overlaps.candidates(id, percent)
    for other, holder in contents {
      count = content.phrases.count_shared(holder.phrases)
      if other != id and count > 0 and count * 100 >= content.phrases.count() * percent {
        expect candidates.has(other)
      }
    }
  }
}
