// These tests run the real main, and the real Python, on a simulated machine.
import server/scenarios { CommandResult, run_command, write_file }

fn with_tool(scene: fn()) { scenarios.run(main, autostart: false, scene) }

test "addresses are printed in order, as they were listed" with scenarios {
  with_tool(() => {
    write_file("crawl/pages.tsv", "http://B.example\tempty\r\n\nhttp://a.example/é\t./empty\n")
    write_file("crawl/empty", "")
    expect run_command("crawl") == CommandResult {
      stdout: "http://a.example/é\n  - the only copy\nhttp://B.example\n  - the only copy\n",
    }
  })
}

test "each line that can't be used is reported, and the rest go on" with scenarios {
  with_tool(() => {
    write_file("secret", "")
    write_file("crawl/empty", "")
    write_file(
      "crawl/pages.tsv",
      """
        http://a.example/#top\tempty
        http://a.example/\tempty
        http://a.example/spaces empty
        /relative\tempty
        http://a.example/lost\tlost
        http://a.example/outside\t../secret
        """,
    )
    outcome = run_command("crawl")
    expect outcome.exit_code == 1 and outcome.stdout == "http://a.example/\n  - the only copy\n"
    expect outcome.stderr.lines() == [
      "one-address: pages.tsv:1: left out: another line has the address http://a.example/",
      "one-address: pages.tsv:3: left out: expected an address, a tab and a file",
      "one-address: pages.tsv:4: left out: expected a whole http or https address",
      `one-address: pages.tsv:5: left out: "crawl/lost": no such file or folder`,
      `one-address: pages.tsv:6: left out: "crawl/../secret (a path in a folder can't have`
        + ` . or .. as a name, an extra slash or a NUL)": the path or the operation is invalid`,
    ]
  })
}

test "a crawl needs its list, which may be empty" with scenarios {
  with_tool(() => {
    write_file("crawl/empty", "")
    expect run_command("crawl") == CommandResult {
      exit_code: 2,
      stderr: "one-address: \"crawl/pages.tsv\": no such file or folder\n",
    }

    write_file("crawl/pages.tsv", "")
    expect run_command("crawl") == CommandResult {}
  })
}

test "the report is an outline, or a line of JSON for each document" with scenarios {
  with_tool(() => {
    write_file("crawl/pages.tsv", "http://a.example/1\told\nhttp://a.example/2\tnew\n")
    write_file("crawl/old", "<meta http-equiv=refresh content='0;url=2'>")
    write_file("crawl/new", "Hello")
    expect run_command("crawl").stdout.lines() == [
      "http://a.example/2",
      "  - each of its aliases names an address other than its own",
      "  alias http://a.example/1",
      "    - redirects to http://a.example/2, and has no text of its own",
    ]

    expected = `{"address":"http://a.example/2","reasons":[{"code":"preferred",`
      + `"message":"each of its aliases names an address other than its own"}],`
      + `"aliases":[{"address":"http://a.example/1","reasons":[{"code":"redirect",`
      + `"message":"redirects to http://a.example/2, and has no text of its own"}]}]}`
    expect run_command("--json crawl") == CommandResult { stdout: "{expected}\n" }
  })
}

test "a page can't add lines or terminal commands to the outline" with scenarios {
  with_tool(() => {
    write_file("crawl/pages.tsv", "http://a.example/\tpage\n")
    write_file("crawl/page", "<link rel=canonical href='x:\x1b[2J\nhttp://spam.example/'>")
    outline = run_command("crawl").stdout
    expect outline.lines().size == 3 and not outline.contains("\x1b")
  })
}
