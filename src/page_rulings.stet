// Records on each page what the rulings that name it say. Stale ones are skipped.
import ./page { Page, PageId, have_own_addresses, ids_by_address }
import ./rulings { Line }

pub fn mark(edit pages: [Page], lines: [Line]) {
  claim every id in 0..pages.size { is_otherwise_same(pages[id], (old pages)[id]) }
  claim if have_own_addresses(old pages) {
    every line in lines { is_recorded(line, pages) }
  }

  ids = ids_by_address(pages.map(page => page.address))
  for line in lines {
    match line.ruling {
      :standing(_, _) => {}
      :copy_of(address, target) => {
        id = ids.get(address) else continue
        if not pages[id].declared.is_notice { pages[id].ruled_target = ids.get(target) }
      }
      :apart(addresses) => keep_apart(edit pages, addresses.filter_map(address => ids.get(address)))
    }
  }
}

fn keep_apart(edit pages: [Page], named: [PageId]) {
  claim every id in 0..pages.size { is_otherwise_same(pages[id], (old pages)[id]) }
  claim every a, page in old pages {
    every b in page.ruled_apart { pages[a].ruled_apart.has(b) }
  }

  claim every a in named {
    every b in named {
      a == b or (pages.get(a) is some(page) and page.ruled_apart.has(b))
    }
  }

  for a in named {
    for b in named {
      if a != b { pages[a].ruled_apart.add(b) }
    }
  }
}

pub spec fn is_recorded(line: Line, pages: [Page]) -> Bool {
  every a, first in pages {
    every b, second in pages {
      if a != b and line.keeps_apart(first.address, second.address) { first.ruled_apart.has(b) }
    }
  }
}

spec fn is_otherwise_same(marked: Page, page: Page) -> Bool {
  identical(marked, Page {
    ..page,
    ruled_target: marked.ruled_target,
    ruled_apart: marked.ruled_apart,
  })
}
