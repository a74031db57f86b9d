// Why going through the chosen pages in order shows each address once, and obeys the rulings.
part of report

// The addresses of the pages whose chosen page comes before `end`.
spec fn names_below(names: [Text], chosen: [PageId], end: Int) -> [Text] {
  ids_below(chosen, end).map(id => names.get(id) else "")
}

spec fn ids_below(chosen: [PageId], end: Int) -> [Int] {
  range_list(0, chosen.size).filter(id => chosen.get(id) is some(leader) and leader < end)
}

proof fn one_more(done: [Text], document: Document, names: [Text], chosen: [PageId], leader: Int) {
  require shows(document, names, chosen, leader),
    is_permutation(done, names_below(names, chosen, leader))
  claim is_permutation(done + addresses(document), names_below(names, chosen, leader + 1))

  members = [leader] + aliases_in(chosen, leader)
  adds_members(chosen, leader)
  permutation_map(
    ids_below(chosen, leader) + members,
    ids_below(chosen, leader + 1),
    id => names.get(id) else "",
  )
  prove members.map(id => names.get(id) else "") == addresses(document)
  map_join(ids_below(chosen, leader), members, id => names.get(id) else "")
}

proof fn adds_members(chosen: [PageId], leader: Int) {
  require chosen.get(leader) == leader
  claim is_permutation(
    ids_below(chosen, leader) + ([leader] + aliases_in(chosen, leader)),
    ids_below(chosen, leader + 1),
  )

  prove every id in ids_below(chosen, leader)
      + ([leader] + aliases_in(chosen, leader))
      + ids_below(chosen, leader + 1) {
    ids_below(chosen, leader).count_of(id)
        + Int(id == leader)
        + aliases_in(chosen, leader).count_of(id)
      == ids_below(chosen, leader + 1).count_of(id)
  } by {
    once_in_range(chosen.size, id)
  }
}

proof fn once_in_range(size: Int, id: Int) {
  claim range_list(0, size).count_of(id) == Int(0 <= id < size)
}

proof fn none_more(names: [Text], chosen: [PageId], id: Int) {
  require every leader in chosen { leader != id }
  claim names_below(names, chosen, id + 1) == names_below(names, chosen, id)

  prove ids_below(chosen, id + 1) == ids_below(chosen, id)
}

proof fn all_below(names: [Text], chosen: [PageId]) {
  require names.size == chosen.size, every leader in chosen { leader < names.size }
  claim names_below(names, chosen, names.size) == names
}

// Each address in a document is that of just one page, whose chosen page is the document's.
proof fn obeys_every_line(
  documents: [Document],
  grouping: Grouping,
  lines: [Line],
  saved: [SavedPage],
) {
  require grouping.pages.map(page => page.listed_as) == saved.map(page => page.listed_as),
    grouping.pages.map(page => page.address) == saved.map(page => page.address),
    if are_distinct(saved) {
      every line in lines { page_rulings.is_recorded(line, grouping.pages) }
    },
    every document in documents {
      any leader in 0..grouping.chosen.size {
        shows(document, grouping.pages.map(page => page.listed_as), grouping.chosen, leader)
      }
    }

  claim if are_distinct(saved) {
    every document in documents {
      every line in lines { obeys(document, line, saved) }
    }
  }

  if not are_distinct(saved) { return }
  names = grouping.pages.map(page => page.listed_as)
  prove every id, page in saved {
    names[id] == page.listed_as and grouping.pages[id].address == page.address
  }

  prove are_unique(names)
  prove every document in documents { shows_one_group(document, names, grouping.chosen) }
}

spec fn are_unique(names: [Text]) -> Bool {
  every j in 0..names.size {
    every i in 0..j { names[i] != names[j] }
  }
}

spec fn shows_one_group(document: Document, names: [Text], chosen: [PageId]) -> Bool {
  every a, first in names {
    every b, second in names {
      if addresses(document).has(first) and addresses(document).has(second) {
        chosen.get(a) == chosen.get(b)
      }
    }
  }
}
