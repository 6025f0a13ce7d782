// bingo plan PARTY FOLDER
part of main

fn run_plan(file: cli.File, folder: cli.File, options: PlanOptions) -> u8 {
  // The plan is final before its report is made, and the cards that are saved are those it
  // measured.
  claim before planner.make(_, _, _) { not Report.new called }
  claim before storage.save_plan(_, saved, _) {
    last Report.new(_, measured, _, _) returned _ and saved.cards == measured.deck.cards
  }

  // The book that's saved is the one that was made from that plan.
  claim before storage.save_plan(_, saved, _) {
    last planner.make returned made
      and last Book.new(_, source) returned written
      and identical(source, made)
      and written == saved
  }

  wanted = storage.read_party(file)
  picture_files = storage.read_picture_files(wanted, options.pictures)
  storage.refuse_to_replace(folder)
  effort = Effort { passes: options.passes, games: options.games }
  plan = planner.make(wanted, effort, options.seed) catch e {
    fail Problem {
      message: "even the quickest pattern needs {e.minutes_needed} minutes for these prizes, and the party has {wanted.minutes}",
    }
  }

  findings = Report.new(wanted, plan, report.games_for(effort), options.seed)
  saved = Book.new(wanted, plan)
  printouts = storage.Printouts {
    cards_page: printing.cards_page(wanted, saved),
    caller_page: printing.caller_page(
      wanted,
      saved,
      findings.timetable(plan),
      findings.outlook(wanted, plan),
    ),
    picture_files,
  }

  storage.save_plan(folder, saved, printouts)
  io.write_stdout(findings.text(wanted, plan))
  io.write_stdout("\nPrint cards.html and caller.html, and keep plan.json to check claims.\n")
  0
}
