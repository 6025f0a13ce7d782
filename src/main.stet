// The command line, the exit codes and the rules that every command has to keep.
part commands/award, commands/call, commands/check, commands/correct, commands/plan

import cli
import io
import system
import ./book { Book }
import ./card_ids { CardId }
import ./planner
import ./printing
import ./prizes
import ./problems { Problem }
import ./records { Record }
import ./report { Report }
import ./storage
import ./tuner { Effort }
import ./verdict

// The pages are drawn from the very book that's saved.
claim before storage.save_plan(_, saved, printouts) {
  last printing.cards_page(_, on_cards) returned cards_page
    and last printing.caller_page(_, on_sheet, _, _) returned caller_page
    and on_cards == saved
    and on_sheet == saved
    and printouts.cards_page == cards_page
    and printouts.caller_page == caller_page
}

// No command drops a call or forgets what one was, reopens a round or changes an award.
claim before storage.save_record(folder, saved, now) {
  last storage.read_record(from, by, round) returned was
    and from == folder
    and by == saved
    and now.round == round
    and now.follows(was)
}

// Only a correction changes a call that's recorded.
claim before storage.save_record(_, _, now) {
  Record.correct returned _
    or (last storage.read_record returned was and now.calls[..was.calls.size] == was.calls)
}

// No prize is saved for a card that the recorded calls don't complete.
claim before storage.save_record(_, saved, now) { now.has_true_winners(saved) }

claim never uses files except [
  files.read,
  io.lock,
  io.sync_parent,
  storage.save_plan,
  storage.save_record,
]

// Chooses bingo cards and patterns so that fewer prizes are shared.
type Command =
  | plan(party: cli.File, folder: cli.File, PlanOptions)  // make the cards and the order of rounds
  | call(folder: cli.File, calls: List<Text>, RoundOptions)  // record calls, or draw one
  | correct(folder: cli.File, call: Text, CorrectOptions)  // put a mistyped call right
  | calls(folder: cli.File, RoundOptions)  // list a round's calls
  // judge a claim by the record or CALLS
  | check(folder: cli.File, calls: List<Text>, CheckOptions)
  | award(folder: cli.File, cards: List<CardId>, RoundOptions)  // give the prize to the best card

data PlanOptions {
  pictures: cli.File?,         // the folder of any picture files that the party names
  seed: Int = 1,               // another seed gives other cards
  passes: Size = 30,           // how many times to swap squares on the worst cards
  games: PassGames = 250_000,  // games of each pattern in each pass
}

type PassGames = Int where 1 <= it <= 1 << 32

data RoundOptions {
  round: Int,  // the round's number
}

data CorrectOptions {
  round: Int,  // the round's number
  call: Int,   // the number of the call to correct
}

data CheckOptions {
  round: Int,                   // the round's number
  card: CardId,                 // the number and the code that are printed on the card
  calls_file: cli.FileOrDash?,  // read calls from a file too, one on each line
}

Command is cli.Cli
PlanOptions is cli.Cli { pictures as "--pictures FOLDER" }
CorrectOptions is cli.Cli { call as "--call K" }
CheckOptions is cli.Cli { card as "--card N-CODE", calls_file as "--calls FILE" }

fn run(command: Command) -> u8 {
  claim if succeeds and command is :check(_, _, _) {
    last run_check returned code and result == code
  }

  match command {
    :plan(file, folder, options) => run_plan(file, folder, options)
    :call(folder, calls, options) => run_call(folder, calls, options.round)
    :correct(folder, call, options) => run_correct(folder, call, options)
    :calls(folder, options) => run_calls(folder, options.round)
    :check(folder, calls, options) => run_check(folder, calls, options)
    :award(folder, cards, options) => run_award(folder, cards, options.round)
  }
}

fn main() -> u8 {
  // A mistake is never taken for a verdict, and a verdict's exit code is passed on.
  claim every run(_) returned code { result == code }
  claim if run failed _ { result == 2 }

  // The command that was typed is the one that's run.
  claim cli.read<Command> called
  claim after cli.read<Command> returned typed { run(typed) called }

  command = cli.read<Command>("bingo", reject_repeats: true) catch e { return cli.report(e) }
  run(command) catch e {
    match e {
      Problem(problem) => io.report(2, "bingo: {system.unquoted_line(problem.message)}")
      io.Error(error) => io.report(2, "bingo: {error}")
    }
  }
}
