// divisi SEASON --library FOLDER --out FOLDER
//
// Exits with 1 if some work or section couldn't be planned, with 2 if the run couldn't start, and
// with 3 if the documents couldn't be written.
import cli
import io
import system
import tasks
import ./library { Library }
import ./outcomes { ConcertPlan, Entry, Outcome }
import ./planner
import ./reading
import ./report
import ./season { Concert, Season }

// Plans the string parts for a season, and writes print-list.txt and desk-chart.txt.
data Options {
  season: cli.File,
  library: cli.File,  // the folder of MusicXML scores
  out: cli.File,      // the folder to write to
}

Options is cli.Cli {
  season as "SEASON", library as "--library FOLDER", out as "--out FOLDER"
}

fn plan_concert(scores: Library, program: Season, concert: Concert) -> ConcertPlan {
  // Whatever the library does, each work has an entry, in the order of the program.
  claim result.name == concert.name and result.entries.map(entry => entry.work) == concert.works

  entries = concert.works.map(work => Entry {
    work,
    outcome: read_and_plan(scores, program, concert, work),
  })

  ConcertPlan { name: concert.name, entries }
}

fn read_and_plan(scores: Library, program: Season, concert: Concert, work: Str) -> Outcome {
  claim before reading.read_work(_, name, given) {
    name == work and given == program.corrections_for(work)
  }

  // A work that was read gets its plan for this concert, and no other work gets one.
  claim if result is :planned(plan) {
    any reading.read_work(_, _, _) returned movements {
      planner.plan_work(concert, work, movements) == plan
    }
  }

  claim if result is :not_planned(_) {
    every reading.read_work(_, _, _) returned movements {
      planner.plan_work(concert, work, movements) is none
    }
  }

  // The harm to rule out: a work is planned as if one of its passage corrections weren't there.
  claim if result is :planned(plan) {
    every index, given in program.corrections_for(work).passages {
      any listed in plan.sections {
        listed.section == given.section
          and (listed.plan is none
            or any divisi in listed.divisi { divisi.passage.follows(given, index) })
      }
    }
  }

  claim reading.read_work called

  movements = reading.read_work(scores, work, program.corrections_for(work)) catch e {
    return :not_planned(e.reason)
  }

  plan =
    planner.plan_work(concert, work, movements) else return :not_planned("it has no string staves")
  :planned(plan)
}

// The chart is removed first and saved last, so that it never stands beside another run's list.
fn save_documents(folder: Path, concerts: [ConcertPlan]) {
  io.make_folders(folder)
  _lock = io.lock("{folder}/")
  io.remove("{folder}/desk-chart.txt")
  io.save("{folder}/print-list.txt", report.print_list(concerts))
  io.save("{folder}/desk-chart.txt", report.desk_chart(concerts))
}

fn complain(exit_code: u8, message: Str) -> u8 {
  io.report(exit_code, "divisi: {system.unquoted_line(message)}")
}

// Returning from main would wait for the library to shut down, and a crash there would replace the
// exit code. The library only reads, so it has nothing to finish.
fn main() -> u8 {
  // Apart from --help, which quits as it's read, the exit code is the one that run chose.
  claim before tasks.Exit.quit(code) {
    every cli.read<Options>(_, _, _, _, _) returned _ {
      any run() returned chosen { code == chosen }
    }
  }

  tasks.quit(run())
}

fn run() -> u8 {
  // What's saved has every concert and work in the season file.
  claim before save_documents(_, saved) {
    any Season.parse(_) returned parsed {
      saved.size == parsed.concerts.size and every index, concert in parsed.concerts {
        saved[index].name == concert.name
          and saved[index].entries.map(entry => entry.work) == concert.works
      }
    }
  }

  // Each work is read with the corrections that the season file has for it.
  claim before reading.read_work(_, work, given) {
    any Season.parse(_) returned parsed { given == parsed.corrections_for(work) }
  }

  // Apart from --help, exit code 0 means that the documents were saved with nothing unplanned.
  claim if result == 0 {
    after cli.read<Options>(_, _, _, _, _) returned _ {
      any save_documents(_, saved) returned _ { report.problems(saved).is_empty() }
    }
  }

  options = cli.read<Options>("divisi") catch e { return cli.report(e) }
  source = io.read(options.season.path()) catch e { return complain(2, "{e}") }
  program = Season.parse(source) catch e { return complain(2, "{options.season.text()}: {e}") }
  scores = reading.open_library(options.library.path()) catch e {
    return complain(2, "{options.library.text()}: {e.reason}")
  }

  concerts = program.concerts.map(concert => plan_concert(scores, program, concert))
  problems = report.problems(concerts)
  for problem in problems { _ = complain(1, problem) }

  save_documents(options.out.path(), concerts) catch e { return complain(3, "{e}") }
  if problems.is_empty() { 0 } else { 1 }
}
