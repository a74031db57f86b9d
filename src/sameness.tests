import ./samples { compare, prose }

// A text of 102 words has 100 phrases.
test "copies need 80% of their text in common, or 70% with a claim" {
  post = prose("rye", 102)
  expect compare(post, prose("rye", 82), is_claimed: false) is none
  expect compare(post, prose("rye", 81), is_claimed: false) == :text(79)
  expect compare(post, prose("rye", 72), is_claimed: true) is none
  expect compare(prose("rye", 71), post, is_claimed: true) == :text(69)
}

test "a new headline needs a claim, and 90% of the text" {
  post = "<h1>Old</h1>{prose("rye", 101)}"
  expect compare(post, "<h1>New</h1>{prose("rye", 101)}", is_claimed: false) == :headline(99)
  expect compare(post, "<h1>New</h1>{prose("rye", 92)}", is_claimed: true) is none
  expect compare(post, "<h1>New</h1>{prose("rye", 91)}", is_claimed: true) == :headline(89)
}

test "a few words need a claim and an exact match, and no words are never enough" {
  expect compare("My cat", "My cat", is_claimed: true) is none
  expect compare("My cat", "My cat", is_claimed: false) == :too_little_text
  expect compare(prose("cat", 9), prose("cat", 10), is_claimed: true) == :too_little_text
  expect compare("<img src=cat>", "<img src=dog>", is_claimed: true) == :too_little_text
}
