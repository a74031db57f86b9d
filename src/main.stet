// one-address [--json] [--rulings FILE] CRAWL
//
// Prints one address for each document in a crawl, with its aliases and the reasons.
import cli
import io
import system
import ./complaints { Complaint }
import ./crawl
import ./report { Report }
import ./rulings { Line }

// Decides which pages of a crawl are the same document, and chooses one address for each.
data Options {
  folder: cli.File,    // a folder whose pages.tsv has an address, a tab and a file on each line
  json: Bool,          // print each document as a line of JSON
  rulings: cli.File?,  // overrule it with this file's original, mirror, copy and apart lines
}

Options is cli.Cli { folder as "CRAWL", rulings as "--rulings FILE" }

fn complain(exit_code: u8, message: Str) -> u8 {
  io.report(exit_code, "one-address: {system.unquoted_line(message)}")
}

fn read_rulings(file: cli.File?) -> List<Line> {
  path = file?.path() else return []
  rulings.parse(io.read_text(path))
}

fn main() -> u8 {
  options = cli.read<Options>("one-address") catch e { return cli.report(e) }
  rulings_name = options.rulings?.text() else ""
  lines = read_rulings(options.rulings) catch e {
    return match e {
      io.Error(error) => complain(2, error.unquoted())
      Complaint(wrong) => complain(2, "{rulings_name}:{wrong.line_number}: {wrong.problem}")
    }
  }

  loaded = crawl.load(options.folder.path()) catch e { return complain(2, "{e}") }
  var exit_code: u8 = 0
  for line in loaded.left_out {
    exit_code = complain(1, "{crawl.list_name}:{line.line_number}: left out: {line.problem}")
  }

  answer = Report.of(take loaded.pages, lines)
  for stale in answer.stale {
    _ = complain(exit_code, "{rulings_name}:{stale.line_number}: ignored: {stale.problem}")
  }

  io.with_stdout(write => {
    for document in answer.documents {
      write(if options.json { document.json_line() } else { document.outline() })
    }
  }) catch e {
    return complain(3, "the output is incomplete: {e}")
  }

  exit_code
}
