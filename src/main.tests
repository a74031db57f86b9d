// These tests run the real main, and the real Python, on a simulated machine.
import server/scenarios { CommandResult, run_command, write_file }

fn with_tool(scene: fn()) { scenarios.run(main, autostart: false, scene) }

test "addresses are printed in order, as they were listed" with scenarios {
  with_tool(() => {
    write_file("crawl/pages.tsv", "http://B.example\tempty\r\n\nhttp://a.example/é\t./empty\n")
    write_file("crawl/empty", "")
    expect run_command("crawl") == CommandResult {
      stdout: "http://a.example/é\n  - the only copy\nhttp://B.example\n  - the only copy\n",
    }
  })
}

test "each line that can't be used is reported, and the rest go on" with scenarios {
  with_tool(() => {
    write_file("secret", "")
    write_file("crawl/empty", "")
    write_file(
      "crawl/pages.tsv",
      """
        http://a.example/#top\tempty
        http://a.example/\tempty
        http://a.example/spaces empty
        /relative\tempty
        http://a.example/lost\tlost
        http://a.example/outside\t../secret
        """,
    )
    outcome = run_command("crawl")
    expect outcome.exit_code == 1 and outcome.stdout == "http://a.example/\n  - the only copy\n"
    expect outcome.stderr.lines() == [
      "one-address: pages.tsv:1: left out: another line has the address http://a.example/",
      "one-address: pages.tsv:3: left out: expected an address, a tab and a file",
      "one-address: pages.tsv:4: left out: expected a whole http or https address",
      `one-address: pages.tsv:5: left out: "crawl/lost": no such file or folder`,
      `one-address: pages.tsv:6: left out: "crawl/../secret (a path in a folder can't have`
        + ` . or .. as a name, an extra slash or a NUL)": the path or the operation is invalid`,
    ]
  })
}

test "a crawl needs its list, which may be empty" with scenarios {
  with_tool(() => {
    write_file("crawl/empty", "")
    expect run_command("crawl") == CommandResult {
      exit_code: 2,
      stderr: "one-address: \"crawl/pages.tsv\": no such file or folder\n",
    }

    write_file("crawl/pages.tsv", "")
    expect run_command("crawl") == CommandResult {}
  })
}
