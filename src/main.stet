// bingo plan PARTY FOLDER
// bingo call FOLDER --round N [CALL...]
// bingo correct FOLDER --round N --call K CALL
// bingo calls FOLDER --round N
// bingo check FOLDER --round N --card N-CODE [CALL...]
// bingo award FOLDER --round N N-CODE...
import cli
import io
import system
import ./book { Book }
import ./card_ids { CardId }
import ./planner
import ./printing
import ./prizes
import ./problems { Problem }
import ./records { Record }
import ./report { Report }
import ./storage
import ./tuner { Effort }
import ./verdict

// The pages are drawn from the very book that's saved.
claim before storage.save_plan(_, saved, printouts) {
  last printing.cards_page(_, on_cards) returned cards_page
    and last printing.caller_page(_, on_sheet, _, _) returned caller_page
    and on_cards == saved
    and on_sheet == saved
    and printouts.cards_page == cards_page
    and printouts.caller_page == caller_page
}

// No command drops a call or forgets what one was, reopens a round or changes an award.
claim before storage.save_record(folder, saved, now) {
  last storage.read_record(from, by, round) returned was
    and from == folder
    and by == saved
    and now.round == round
    and now.follows(was)
}

// Only a correction changes a call that's recorded.
claim before storage.save_record(_, _, now) {
  Record.correct returned _
    or (last storage.read_record returned was and now.calls[..was.calls.size] == was.calls)
}

// No prize is saved for a card that the recorded calls don't complete.
claim before storage.save_record(_, saved, now) { now.has_true_winners(saved) }

claim never uses files except [
  files.read,
  io.lock,
  io.sync_parent,
  storage.save_plan,
  storage.save_record,
]

// Chooses bingo cards and patterns so that fewer prizes are shared.
type Command =
  | plan(party: cli.File, folder: cli.File, PlanOptions)  // make the cards and the order of rounds
  | call(folder: cli.File, calls: List<Text>, RoundOptions)  // record calls, or draw one
  | correct(folder: cli.File, call: Text, CorrectOptions)  // put a mistyped call right
  | calls(folder: cli.File, RoundOptions)  // list a round's calls
  // judge a claim by the record or CALLS
  | check(folder: cli.File, calls: List<Text>, CheckOptions)
  | award(folder: cli.File, cards: List<CardId>, RoundOptions)  // give the prize to the best card

data PlanOptions {
  pictures: cli.File?,         // the folder of any picture files that the party names
  seed: Int = 1,               // another seed gives other cards
  passes: Size = 30,           // how many times to swap squares on the worst cards
  games: PassGames = 250_000,  // games of each pattern in each pass
}

type PassGames = Int where 1 <= it <= 1 << 32

data RoundOptions {
  round: Int,  // the round's number
}

data CorrectOptions {
  round: Int,  // the round's number
  call: Int,   // the number of the call to correct
}

data CheckOptions {
  round: Int,                   // the round's number
  card: CardId,                 // the number and the code that are printed on the card
  calls_file: cli.FileOrDash?,  // read calls from a file too, one on each line
}

Command is cli.Cli
PlanOptions is cli.Cli { pictures as "--pictures FOLDER" }
CorrectOptions is cli.Cli { call as "--call K" }
CheckOptions is cli.Cli { card as "--card N-CODE", calls_file as "--calls FILE" }

// The report plays this many times the games of a pass, or the minimum if that's more.
const report_factor = 4
const min_report_games = 4000

fn run_plan(file: cli.File, folder: cli.File, options: PlanOptions) -> u8 {
  // The plan is final before its report is made, and the cards that are saved are those it
  // measured.
  claim before planner.make(_, _, _) { not Report.new called }
  claim before storage.save_plan(_, saved, _) {
    last Report.new(_, measured, _, _) returned _ and saved.cards == measured.deck.cards
  }

  // The book that's saved is the one that was made from that plan.
  claim before storage.save_plan(_, saved, _) {
    last planner.make returned made
      and last Book.new(_, source) returned written
      and identical(source, made)
      and written == saved
  }

  wanted = storage.read_party(file)
  images = storage.read_images(wanted, options.pictures)
  storage.refuse_to_replace(folder)
  effort = Effort { passes: options.passes, games: options.games }
  plan = planner.make(wanted, effort, options.seed) catch e {
    fail Problem {
      message: "even the quickest pattern needs {e.minutes_needed} minutes for these prizes, and the party has {wanted.minutes}",
    }
  }

  report_games = max(report_factor * options.games, min_report_games)
  findings = Report.new(wanted, plan, report_games, options.seed)
  saved = Book.new(wanted, plan)
  printouts = storage.Printouts {
    cards_page: printing.cards_page(wanted, saved),
    caller_page: printing.caller_page(
      wanted,
      saved,
      findings.timetable(plan),
      findings.outlook(wanted, plan),
    ),
    images,
  }

  storage.save_plan(folder, saved, printouts)
  io.write_stdout(findings.text(wanted, plan))
  io.write_stdout("\nPrint cards.html and caller.html, and keep plan.json to check claims.\n")
  0
}

fn run_call(folder: cli.File, calls: [Text], round: Int) -> u8 {
  // No call is shown until it's saved.
  claim before io.write_stdout(_) { io.save returned _ }

  saved = storage.read_plan(folder)
  changed = storage.change_record(folder, saved, round, (edit record) => {
    if calls.is_empty() { record.draw(saved) } else { record.call(saved, calls) }
  })

  io.write_stdout(changed.last_calls(if calls.is_empty() { 1 } else { calls.size }))
  0
}

fn run_correct(folder: cli.File, call: Str, options: CorrectOptions) -> u8 {
  // The correction that's made is the one that was asked for.
  claim before Record.correct(_, _, number, typed) { number == options.call and typed == call }

  // The line that's shown is from a record that has been saved, by this run or an earlier one.
  claim before io.write_stdout(shown) {
    (last storage.save_record(_, _, now) returned _ and shown == now.call_line(options.call).bytes)
      or (last storage.read_record returned was and shown == was.call_line(options.call).bytes)
  }

  saved = storage.read_plan(folder)
  changed = storage.change_record(folder, saved, options.round, (edit record) => {
    record.correct(saved, options.call, call)
  })

  io.write_stdout(changed.call_line(options.call))
  0
}

fn run_calls(folder: cli.File, round: Int) -> u8 {
  saved = storage.read_plan(folder)
  record = storage.read_record(folder, saved, round)
  io.write_stdout(record.history(saved))
  0
}

fn run_check(folder: cli.File, take calls: List<Text>, options: CheckOptions) -> u8 {
  // The claim that's judged is the one that was asked about, by the book in that folder.
  claim before verdict.judge(saved, round, card, _) {
    round == options.round
      and card == options.card
      and last io.read(name, _) returned contents
      and name == storage.plan_file(folder)
      and last Book.decode(read) returned found
      and read == contents
      and found == saved
  }

  claim before verdict.judge(_, _, _, heard) {
    if options.calls_file is none {
      heard == old calls
    } else {
      last storage.read_calls returned more and heard == old calls + more
    }
  }

  claim if succeeds {
    last verdict.judge returned answer
      and result == (if answer.is_accepted { 0 } else { 1 })
      and io.printed() == answer.explanation.bytes
  }

  saved = storage.read_plan(folder)
  if options.calls_file is some(file) { calls.append(storage.read_calls(file)) }
  answer = verdict.judge(saved, options.round, options.card, calls)
  io.write_stdout(answer.explanation)
  if answer.is_accepted { 0 } else { 1 }
}

fn run_check_by_record(folder: cli.File, round: Int, card: CardId) -> u8 {
  // The claim that was asked about is judged by that folder's book, and its record of that round.
  claim before verdict.judge(saved, judged_round, judged_card, heard) {
    judged_round == round
      and judged_card == card
      and last storage.read_plan(folder) returned found
      and found == saved
      and last storage.read_record(folder, saved, round) returned record
      and heard == record.calls
  }

  claim if succeeds {
    last verdict.judge returned answer
      and result == (if answer.is_accepted { 0 } else { 1 })
      and io.printed() is some(output)
      and output.starts_with(answer.explanation)
  }

  saved = storage.read_plan(folder)
  record = storage.read_record(folder, saved, round)
  answer = verdict.judge(saved, round, card, record.calls)
  if not answer.is_accepted {
    io.write_stdout(answer.explanation)
    return 1
  }

  finishes = prizes.finishes_of(saved, round, [card.number], record.calls) catch _ {
    panic("a card whose claim is good has finished")
  }

  io.write_stdout(answer.explanation + finishes[0].line())
  0
}

fn run_award(folder: cli.File, cards: [CardId], round: Int) -> u8 {
  // No award is shown until it's saved.
  claim before io.write_stdout(_) { io.save returned _ or Record.award failed _ }

  saved = storage.read_plan(folder)
  var finishes = List<prizes.Finish>()
  changed = storage.change_record(folder, saved, round, (edit record) => {
    finishes = record.award(saved, cards)
  }) catch prizes.NoBingo(lacking) {
    io.write_stdout(lacking.cards.map(card => "No bingo for card {card}.\n").join(""))
    return 1
  }

  io.write_stdout(finishes.map(finish => finish.line()).join("") + changed.award_line(saved))
  0
}

fn run(command: Command) -> u8 {
  claim if succeeds and command is :check(_, calls, options) {
    if calls.is_empty() and options.calls_file is none {
      last run_check_by_record returned code and result == code
    } else {
      last run_check returned code and result == code
    }
  }

  match command {
    :plan(file, folder, options) => run_plan(file, folder, options)
    :call(folder, calls, options) => run_call(folder, calls, options.round)
    :correct(folder, call, options) => run_correct(folder, call, options)
    :calls(folder, options) => run_calls(folder, options.round)
    :check(folder, [], options) if options.calls_file is none => {
      run_check_by_record(folder, options.round, options.card)
    }
    :check(folder, calls, options) => run_check(folder, calls, options)
    :award(folder, cards, options) => run_award(folder, cards, options.round)
  }
}

fn main() -> u8 {
  // A mistake is never taken for a verdict, and a verdict's exit code is passed on.
  claim every run(_) returned code { result == code }
  claim if run failed _ { result == 2 }

  // The command that was typed is the one that's run.
  claim cli.read<Command> called
  claim after cli.read<Command> returned typed { run(typed) called }

  command = cli.read<Command>("bingo", reject_repeats: true) catch e { return cli.report(e) }
  run(command) catch e {
    match e {
      Problem(problem) => io.report(2, "bingo: {system.unquoted_line(problem.message)}")
      io.Error(error) => io.report(2, "bingo: {error}")
    }
  }
}
