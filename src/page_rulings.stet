// Records on each page what the rulings that name it say. Stale ones are skipped.
import ./page { Page, PageId, ids_by_address }
import ./rulings { Line }

pub fn mark(edit pages: [Page], lines: [Line]) {
  claim every id in 0..pages.size { is_otherwise_same(pages[id], (old pages)[id]) }

  ids = ids_by_address(pages)
  for line in lines {
    match line.ruling {
      :standing(_, _) => {}
      :copy_of(address, target) => {
        id = ids.get(address) else continue
        if not pages[id].declared.is_notice { pages[id].ruled_target = ids.get(target) }
      }
      :apart(addresses) => keep_apart(edit pages, addresses.filter_map(address => ids.get(address)))
    }
  }
}

fn keep_apart(edit pages: [Page], named: [PageId]) {
  for a in named {
    for b in named {
      if a != b { pages[a].ruled_apart.add(b) }
    }
  }
}

spec fn is_otherwise_same(marked: Page, page: Page) -> Bool {
  identical(marked, Page {
    ..page,
    ruled_target: marked.ruled_target,
    ruled_apart: marked.ruled_apart,
  })
}
