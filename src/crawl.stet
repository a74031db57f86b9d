// Loads a crawl: a folder of saved pages, and a list that gives each one's address.
import io
import ./address { Address }
import ./complaints { Complaint }
import ./reader { Markup, Reader }

pub const list_name = "pages.tsv"

pub data SavedPage {
  listed_as: Text,  // The address as the crawler wrote it, which is how it's printed.
  address: Address,
  markup: Markup,
}

pub data Crawl {
  pages: List<SavedPage> = [],  // Sorted by address, so that the crawler's order can't matter.
  left_out: List<Complaint> = [],
}

// What one line of the list says.
pub data ListedPage { line_number: Int, listed_as: Text, address: Address, file: Text }

table LineError  | message: Str {
  not_two_fields | "expected an address, a tab and a file"
  bad_address    | "expected a whole http or https address"
}

fn parse_entry(line_number: Int, line: Str) -> ListedPage {
  [listed_as, file] = line.split('\t').list() else fail LineError.not_two_fields
  address = Address.parse(listed_as) else fail LineError.bad_address
  ListedPage { line_number, listed_as, address, file: file.trim_prefix("./") }
}

// Fails if the list can't be read. A line or a page that can't be read is left out.
pub fn load(path: Path) -> Crawl {
  // Each line that isn't blank gives one page, or one complaint.
  claim if succeeds {
    any io.Folder.read_text returned list {
      result.line_count() == lines_of(list).count(line => not line.is_blank())
    }
  }

  // No two pages have the same address.
  claim if succeeds { result.is_ascending() }

  folder = io.Folder.open_to_read(path)
  list = folder.read_text(list_name)
  var crawl = Crawl {}
  entries = in_order(crawl.parse_entries(lines_of(list)))
  for at, entry in entries {
    invariant crawl.is_ascending() and (at == entries.size or crawl.ends_by(entries[at]))
    invariant crawl.line_count() + entries.size - at
      == lines_of(list).count(line => not line.is_blank())

    crawl.add(folder, entry)
  }

  crawl.left_out.sort_by(line => line.line_number)
  crawl
}

fn lines_of(list: Str) -> List<Str> { list.trim_prefix("\u{feff}").lines() }

spec fn Crawl.line_count(self) -> Int { @pages.size + @left_out.size }

spec fn Crawl.is_ascending(self) -> Bool {
  every i in 1..@pages.size { @pages[i - 1].address.text < @pages[i].address.text }
}

spec fn Crawl.ends_by(self, entry: ListedPage) -> Bool {
  if @pages.last() is some(page) { page.address.text <= entry.address.text } else { true }
}

fn Crawl.parse_entries(edit self, lines: [Str]) -> List<ListedPage> {
  claim @line_count() + result.size == old @line_count() + lines.count(line => not line.is_blank())

  var entries = List<ListedPage>()
  for index, line in lines {
    if line.is_blank() { continue }
    entry = parse_entry(index + 1, line) catch e {
      @leave_out(index + 1, e.message)
      continue
    }

    entries.push(entry)
  }

  entries
}

// All that a line says, without where it stands in the list.
fn ListedPage.key(self) -> (Str, Str, Str) { (@address.text[..], @listed_as[..], @file[..]) }

fn in_order(entries: [ListedPage]) -> List<ListedPage> {
  claim every i in 1..result.size { not (result[i].key() < result[i - 1].key()) }

  entries.sorted_by(entry => entry.key())
}

// However the list is ordered, the same files are read, for the same addresses, in the same order.
pub proof fn order_is_ignored(a: [ListedPage], b: [ListedPage]) {
  require is_permutation(a.map(entry => entry.key()), b.map(entry => entry.key()))
  claim in_order(a).map(entry => entry.key()) == in_order(b).map(entry => entry.key())

  // Both sorted lists have the same keys, and those have only one sorted order.
  permutation_map(in_order(a), a, entry => entry.key())
  permutation_map(in_order(b), b, entry => entry.key())
  first = in_order(a).map(entry => entry.key())
  second = in_order(b).map(entry => entry.key())
  prove is_permutation(first, second)
  prove every i in 1..first.size { not (first[i] < first[i - 1]) }
  prove every i in 1..second.size { not (second[i] < second[i - 1]) }
  permutation_sorted(first, second, (x, y) => x < y)
}

fn Crawl.add(edit self, folder: io.Folder, entry: ListedPage) {
  claim @line_count() == old @line_count() + 1
  claim if old @is_ascending() and old @ends_by(entry) { @is_ascending() and @ends_by(entry) }

  if @pages.last() is some(previous) and previous.address.text == entry.address.text {
    return @leave_out(entry.line_number, "another line has the address {entry.address.text}")
  }

  saved = folder.read(entry.file) catch e { return @leave_out(entry.line_number, "{e}") }
  markup = Reader.parse(saved) catch e {
    return @leave_out(entry.line_number, "can't parse {entry.file}: {e}")
  }

  @pages.push(SavedPage { listed_as: entry.listed_as, address: entry.address, markup })
}

fn Crawl.leave_out(edit self, line_number: Int, problem: Str) {
  @left_out.push(Complaint { line_number, problem })
}
