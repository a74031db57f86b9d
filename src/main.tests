// These tests run the real main, and the real Python, on a simulated machine.
import json
import random
import server/scenarios { CommandResult, run_command, write_file }
import ./crumb { dark_rye, porridge, spelt_loaf }
import ./samples { alternate, canonical, prose, refresh }

fn with_tool(scene: fn()) { scenarios.run(main, autostart: false, scene) }

test "addresses are printed in order, as they were listed" with scenarios {
  with_tool(() => {
    write_file("crawl/pages.tsv", "http://B.example\tempty\r\n\nhttp://a.example/é\t./empty\n")
    write_file("crawl/empty", "")
    expect run_command("crawl") == CommandResult {
      stdout: "http://a.example/é\n  - the only copy\nhttp://B.example\n  - the only copy\n",
    }
  })
}

test "each line that can't be used is reported, and the rest go on" with scenarios {
  with_tool(() => {
    write_file("secret", "")
    write_file("crawl/empty", "")
    write_file(
      "crawl/pages.tsv",
      """
        http://a.example/#top\tempty
        http://a.example/\tempty
        http://a.example/spaces empty
        /relative\tempty
        http://a.example/lost\tlost
        http://a.example/outside\t../secret
        """,
    )
    outcome = run_command("crawl")
    expect outcome.exit_code == 1 and outcome.stdout == "http://a.example/\n  - the only copy\n"
    expect outcome.stderr.lines() == [
      "one-address: pages.tsv:1: left out: another line has the address http://a.example/",
      "one-address: pages.tsv:3: left out: expected an address, a tab and a file",
      "one-address: pages.tsv:4: left out: expected a whole http or https address",
      `one-address: pages.tsv:5: left out: "crawl/lost": no such file or folder`,
      `one-address: pages.tsv:6: left out: "crawl/../secret (a path in a folder can't have`
        + ` . or .. as a name, an extra slash or a NUL)": the path or the operation is invalid`,
    ]
  })
}

test "a crawl needs its list, which may be empty" with scenarios {
  with_tool(() => {
    write_file("crawl/empty", "")
    expect run_command("crawl") == CommandResult {
      exit_code: 2,
      stderr: "one-address: \"crawl/pages.tsv\": no such file or folder\n",
    }

    write_file("crawl/pages.tsv", "")
    expect run_command("crawl") == CommandResult {}
  })
}

test "the report is an outline, or a line of JSON for each document" with scenarios {
  with_tool(() => {
    write_file("crawl/pages.tsv", "http://a.example/1\told\nhttp://a.example/2\tnew\n")
    write_file("crawl/old", "<meta http-equiv=refresh content='0;url=2'>")
    write_file("crawl/new", "Hello")
    expect run_command("crawl").stdout.lines() == [
      "http://a.example/2",
      "  - each of its aliases names an address other than its own",
      "  alias http://a.example/1",
      "    - redirects to http://a.example/2, and has no text of its own",
    ]

    expected = `{"address":"http://a.example/2","reasons":[{"code":"preferred",`
      + `"message":"each of its aliases names an address other than its own"}],`
      + `"aliases":[{"address":"http://a.example/1","reasons":[{"code":"redirect",`
      + `"message":"redirects to http://a.example/2, and has no text of its own"}]}]}`
    expect run_command("--json crawl") == CommandResult { stdout: "{expected}\n" }
  })
}

test "the JSON has every document, though some lines are left out" with scenarios {
  with_tool(() => {
    write_file("crawl/rye", dark_rye)
    write_file("crawl/oats", porridge)
    write_file("crawl/spelt", spelt_loaf)
    write_file(
      "crawl/pages.tsv",
      """
        http://crumb.example/rye\trye
        https://crumb.example/rye\trye
        https://crumb.example/p/2\toats
        https://crumb.example/p/1\toats
        https://crumb.example/rye#top\tspelt
        /spelt\tspelt
        https://crumb.example/lost\tlost
        """,
    )
    outcome = run_command("--json crawl")
    expect outcome.exit_code == 1 and outcome.stderr.contains("pages.tsv:5")
    expect outcome.stdout.lines() == [
      `{"address":"https://crumb.example/p/1","reasons":[{"code":"preferred",`
        + `"message":"comes first alphabetically among equally good copies"}],`
        + `"aliases":[{"address":"https://crumb.example/p/2","reasons":[{"code":"same_text",`
        + `"message":"shares 100% of the text with https://crumb.example/p/1"}]}]}`,
      `{"address":"https://crumb.example/rye","reasons":[{"code":"preferred",`
        + `"message":"uses https"}],`
        + `"aliases":[{"address":"http://crumb.example/rye","reasons":[{"code":"same_text",`
        + `"message":"shares 100% of the text with https://crumb.example/rye"}]}]}`,
    ]
  })
}

test "a page can't add lines or terminal commands to the outline" with scenarios {
  with_tool(() => {
    write_file("crawl/pages.tsv", "http://a.example/\tpage\n")
    write_file("crawl/page", "<link rel=canonical href='x:\x1b[2J\nhttp://spam.example/'>")
    outline = run_command("crawl").stdout
    expect outline.lines().size == 3 and not outline.contains("\x1b")
  })
}

// The first three are one address.
table Written   | text: Str {
  first         | "http://a.example/1"
  in_capitals   | "http://A.EXAMPLE/1"
  with_fragment | "http://a.example/1#top"
  second        | "http://a.example/2"
  third         | "http://a.example/3"
  mirrored      | "http://b.example/1"
  relative      | "/1"
}

type File = rye | shorter | shortest | oat | names_first | moved | moved_back | german | missing

fn File.html(self) -> Text? {
  match self {
    :rye => prose("rye", 100)
    :shorter => prose("rye", 82)
    :shortest => prose("rye", 67)
    :oat => prose("oat")
    :names_first => canonical("/1") + prose("rye")
    :moved => refresh("/2")
    :moved_back => refresh("/1")
    :german => alternate("en", "/3") + prose("rye")
    :missing => none
  }
}

type Lines = List<(Written, File)> where it.size <= 10

// What the command says of a list, with each line that it left out in place of that line's number.
data Answer { exit_code: Int, json: Text, outline: Text, left_out: List<Text> }

fn answer_for(lines: [(Written, File)]) -> Answer {
  for file in File.all { write_file("crawl/{file.name}", file.html() else continue) }
  listed = lines.map(((address, file)) => "{address.text}\t{file.name}")
  write_file("crawl/pages.tsv", listed.join("\n"))

  outcome = run_command("--json crawl")
  left_out = outcome.stderr.lines().map(message => {
    line_number = message.split(':').list()[2].to_int() else panic("a complaint names its line")
    listed[line_number - 1]
  })

  Answer {
    exit_code: outcome.exit_code,
    json: outcome.stdout,
    outline: run_command("crawl").stdout,
    left_out: left_out.sorted(),
  }
}

test "the order of the list doesn't change the answer" (lines: Lines, seed: u64) with scenarios {
  var shuffled: List<(Written, File)> = copy lines, rng = random.new(seed)
  rng.shuffle(edit shuffled)
  with_tool(() => {
    answer = answer_for(lines)
    expect answer_for(lines.reversed()) == answer
    expect answer_for(shuffled) == answer
  })
}

test "each line is a result, an alias or left out, in both forms of the report" (lines: Lines)
    with scenarios {
  with_tool(() => {
    answer = answer_for(lines)
    var shown = answer.left_out.map(line => "{line.cut('\t').0}"), outline = ""
    for line in answer.json.lines() {
      document = json.decode<report.Document>(line)
      shown.push(document.address)
      outline.add("{document.address}\n")
      for reason in document.reasons { outline.add("  - {reason.message}\n") }
      for alias in document.aliases {
        shown.push(alias.address)
        outline.add("  alias {alias.address}\n")
        for reason in alias.reasons { outline.add("    - {reason.message}\n") }
      }
    }

    expect shown.sorted() == lines.map(((address, _)) => "{address.text}").sorted()
    expect answer.outline == outline
    expect answer.exit_code == if answer.left_out.is_empty() { 0 } else { 1 }

    // One line is kept for each address that has a file.
    usable = lines.filter(((address, file)) => address != :relative and file != :missing)
    pages = Set.of(usable.map(((address, _)) => address.text.cut('#').0.lower_ascii()))
    expect answer.left_out.size == lines.size - pages.size
  })
}

test "rulings that can't be read or are wrong stop the command" with scenarios {
  with_tool(() => {
    write_file("crawl/pages.tsv", "https://crumb.example/rye\tempty\n")
    write_file("crawl/empty", "")
    expect run_command("--rulings rulings.txt crawl") == CommandResult {
      exit_code: 2,
      stderr: "one-address: rulings.txt: no such file or folder\n",
    }

    write_file(
      "rulings.txt",
      "original https://crumb.example/rye\n# Later\nmirror http://crumb.example/rye/\n",
    )
    expect run_command("--rulings rulings.txt crawl") == CommandResult {
      exit_code: 2,
      stderr: "one-address: rulings.txt:3: an earlier line rules crumb.example/rye the other way\n",
    }
  })
}

test "a stale ruling is named, and changes neither the report nor the exit code" with scenarios {
  bad_line = each("", "http://gone.example/\tlost\n")
  with_tool(() => {
    write_file("crawl/pages.tsv", "http://a.example/\tempty\n{bad_line}")
    write_file("crawl/empty", "")
    write_file("my/rulings", "\nmirror https://gone.example/\n")
    plain = run_command("crawl")
    expect run_command("--rulings my/rulings crawl") == CommandResult {
      ..plain,
      stderr: plain.stderr + "one-address: my/rulings:2: ignored: gone.example covers no page\n",
    }
  })
}
