// Loads a crawl: a folder of saved pages, and a list that gives each one's address.
import io
import ./address { Address }
import ./reader { Markup, Reader }

pub const list_name = "pages.tsv"

pub data SavedPage {
  listed_as: Text,  // The address as the crawler wrote it, which is how it's printed.
  address: Address,
  markup: Markup,
}

pub data LeftOut { line_number: Int, problem: Text }

pub data Crawl {
  pages: List<SavedPage> = [],  // Sorted by address, so that the crawler's order can't matter.
  left_out: List<LeftOut> = [],
}

data Entry { line_number: Int, listed_as: Text, address: Address, file: Text }

table LineError  | message: Str {
  not_two_fields | "expected an address, a tab and a file"
  bad_address    | "expected a whole http or https address"
}

fn parse_entry(line_number: Int, line: Str) -> Entry {
  [listed_as, file] = line.split('\t').list() else fail LineError.not_two_fields
  address = Address.parse(listed_as) else fail LineError.bad_address
  Entry { line_number, listed_as, address, file: file.trim_prefix("./") }
}

// Fails if the list can't be read. A line or a page that can't be read is left out.
pub fn load(path: Path) -> Crawl {
  folder = io.Folder.open_to_read(path)
  list = folder.read_text(list_name)
  var crawl = Crawl {}, entries = List<Entry>()
  for index, line in list.trim_prefix("\u{feff}").lines() {
    if line.is_blank() { continue }
    entry = parse_entry(index + 1, line) catch e {
      crawl.leave_out(index + 1, e.message)
      continue
    }

    entries.push(entry)
  }

  entries.sort_by(entry => (entry.address.text[..], entry.listed_as[..], entry.file[..]))
  for entry in entries { crawl.add(folder, entry) }
  crawl.left_out.sort_by(line => line.line_number)
  crawl
}

fn Crawl.add(edit self, folder: io.Folder, entry: Entry) {
  if @pages.last() is some(previous) and previous.address == entry.address {
    return @leave_out(entry.line_number, "another line has the address {entry.address.text}")
  }

  saved = folder.read(entry.file) catch e { return @leave_out(entry.line_number, "{e}") }
  markup = Reader.parse(saved) catch e {
    return @leave_out(entry.line_number, "can't parse {entry.file}: {e}")
  }

  @pages.push(SavedPage { listed_as: entry.listed_as, address: entry.address, markup })
}

fn Crawl.leave_out(edit self, line_number: Int, problem: Str) {
  @left_out.push(LeftOut { line_number, problem })
}
