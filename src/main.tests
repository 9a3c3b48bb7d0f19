// These tests run the real main on a simulated machine, with the real Python library.
import server/scenarios { CommandResult, check_concurrent, read_file, run_command, write_file }

const folders = "--library testdata/scores --out plan"

fn season_of(cello_desks: Int, works: [Str]) -> Text {
  desks = `{"violin1": 6, "violin2": 5, "viola": 4, "bass": 2, "cello": ` + "{cello_desks}}"
  names = works.map(work => "\"{work}\"").join(", ")
  `{"concerts": [{"name": "Gala", "desks": ` + desks + `, "works": [` + names + "]}]}"
}

fn with_tool(scene: fn()) {
  large = season_of(4, ["serenade", "air.musicxml"])
  small = season_of(3, ["air.musicxml"])
  scenarios.run(main, autostart: false, files: [("large", large), ("small", small)], scene)
}

fn saved(name: Str) -> Text { read_file("plan/{name}.txt") else "" }

test "a season is planned" with scenarios {
  with_tool(() => {
    expect run_command("large {folders}") == CommandResult {}
    expect saved("print-list").contains("Violin I     D      5-6         0       2\n")
    expect saved("desk-chart").contains("air  bar 1  in 3   1    2  3\n")
  })
}

test "what can't be planned is reported, and the rest is still written" with scenarios {
  with_tool(() => {
    write_file("season", season_of(2, ["lost.mxl", "air.musicxml", "serenade"]))
    expect run_command("season {folders}") == CommandResult {
      exit_code: 1,
      stderr: "divisi: Gala: lost.mxl: lost.mxl: no such file or directory\n"
        + "divisi: Gala: air.musicxml: Cello has 2 desks for 3 voices in air, bar 1\n",
    }

    for text in [saved("print-list"), saved("desk-chart")] {
      expect text.count("NOT PLANNED") == 2 and text.contains("-- serenade --")
    }
  })
}

test "a section with only rests is tacet, and needs no desks" with scenarios {
  with_tool(() => {
    write_file("season", season_of(0, ["lullaby.musicxml"]))
    expect run_command("season {folders}") == CommandResult {}
    expect saved("desk-chart")
      .ends_with("Every desk reads part A.\n\nDouble bass, 2 desks: tacet\n")
  })
}

test "a run that can't start leaves the last documents alone" with scenarios {
  with_tool(() => {
    write_file("plan/desk-chart.txt", "old")
    write_file("empty", `{}`)
    expect run_command("lost {folders}")
      == CommandResult { exit_code: 2, stderr: "divisi: \"lost\": no such file or folder\n" }
    expect run_command("empty {folders}")
      == CommandResult { exit_code: 2, stderr: "divisi: empty: \"concerts\": is needed\n" }
    expect saved("desk-chart") == "old"
  })
}

test "a mistake in the corrections stops the run before anything is written" with scenarios {
  with_tool(() => {
    write_file("season", `{"concerts": [], "corrections": [{"work": "serenade"}]}`)
    expect run_command("season {folders}") == CommandResult {
      exit_code: 2,
      stderr: "divisi: season: \"serenade\" is corrected, but is in no concert\n",
    }

    expect read_file("plan/print-list.txt") is none
  })
}

test "documents that can't be written are reported" with scenarios {
  with_tool(() => {
    write_file("plan", "a file")
    refused = run_command("small {folders}")
    expect refused.exit_code == 3 and refused.stderr.contains("plan")
    expect read_file("plan") == "a file"
  })
}

fn documents_agree() -> Bool {
  chart = saved("desk-chart")
  chart.is_empty() or chart.contains("serenade") == saved("print-list").contains("serenade")
}

test "whatever fails, a chart never stands beside another run's list" with scenarios {
  with_tool(() => {
    expect run_command("large {folders}").exit_code == 0
    _ = simulate(() => run_command("small {folders}"))
    expect documents_agree()
  })
}

test "two runs at once act as if one ran after the other" with scenarios {
  with_tool(() => check_concurrent("large {folders}", "small {folders}"))
}
