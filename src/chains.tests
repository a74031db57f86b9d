type Id = Int where 0 <= it < 5

test "the ends agree with walking each chain" (targets: [Id?; 5]) {
  next: List<PageId?> = targets.map(target => target.map(id => Int(id)))
  for start, end in ends(next) {
    var walked: List<Int> = [start], at: Int = start
    while next[at] is some(target) and not walked.has(target) {
      walked.push(target)
      at = target
    }

    expect end.page == (next[at] else at)
    expect walked[end.hops] == end.page and end.is_loop == (next[at] is not none)
  }
}

test "a long chain is followed to its end" {
  var next: List<PageId?> = [none]
  for id in 0..100_000 { next.push(id) }
  expect ends(next)[100_000] == End { page: 0, hops: 100_000, is_loop: false }
}
