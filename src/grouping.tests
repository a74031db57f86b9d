import ./samples { prose, saved }

fn drafts(word_counts: [Size]) -> Grouping {
  Grouping(page.examine(word_counts.map(count => saved("/{count}", prose("rye", count)))).0)
}

test "a page that joins an alias gets the chosen address" {
  var grouping = drafts([100, 101, 102])
  expect grouping.join(1, 2) and grouping.join(0, 1)
  expect grouping.chosen == [2, 2, 2] and grouping.members[2] == [2, 1, 0]
}

test "two different pages aren't merged through one that's like both" {
  var grouping = drafts([122, 160, 202])
  expect grouping.join(0, 1)
  expect not grouping.join(2, 1)
  expect grouping.objection(2, 1) == Objection { other: 0, difference: :text(60) }
}
