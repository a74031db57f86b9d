// one-address [--json] CRAWL
//
// Prints one address for each document in a crawl, with its aliases and the reasons.
import cli
import io
import system
import ./crawl
import ./report

// Decides which pages of a crawl are the same document, and chooses one address for each.
data Options {
  folder: cli.File,  // a folder whose pages.tsv has an address, a tab and a file on each line
  json: Bool,        // print each document as a line of JSON
}

Options is cli.Cli { folder as "CRAWL" }

fn complain(exit_code: u8, message: Str) -> u8 {
  io.report(exit_code, "one-address: {system.unquoted_line(message)}")
}

fn main() -> u8 {
  options = cli.read<Options>("one-address") catch e { return cli.report(e) }
  loaded = crawl.load(options.folder.path()) catch e { return complain(2, "{e}") }
  var exit_code: u8 = 0
  for line in loaded.left_out {
    exit_code = complain(1, "{crawl.list_name}:{line.line_number}: left out: {line.problem}")
  }

  documents = report.documents(take loaded.pages, [])
  io.with_stdout(write => {
    for document in documents {
      write(if options.json { document.json_line() } else { document.outline() })
    }
  }) catch e {
    return complain(3, "the output is incomplete: {e}")
  }

  exit_code
}
