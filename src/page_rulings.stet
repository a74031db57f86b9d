// Records on each page what the rulings that name it say. Stale ones are skipped.
import ./page { Page, ids_by_address }
import ./rulings { Line }

pub fn mark(edit pages: [Page], lines: [Line]) {
  claim every id in 0..pages.size { is_otherwise_same(pages[id], (old pages)[id]) }

  ids = ids_by_address(pages)
  for line in lines {
    match line.ruling {
      :standing(_, _) => {}
      :copy_of(address, target) => {
        id = ids.get(address) else continue
        if not pages[id].declared.is_notice { pages[id].ruled_target = ids.get(target) }
      }
    }
  }
}

spec fn is_otherwise_same(marked: Page, page: Page) -> Bool {
  identical(marked, Page { ..page, ruled_target: marked.ruled_target })
}
