// bingo check FOLDER --round N --card N-CODE [CALL...]
part of main

// A claim is judged by the calls that are given, or by the round's record if there are none. An
// empty file of calls counts as given.
fn run_check(folder: cli.File, typed: [Text], options: CheckOptions) -> u8 {
  // The claim that's judged is the one that was asked about, by the book in that folder.
  claim before verdict.judge(saved, round, card, _) {
    round == options.round
      and card == options.card
      and last storage.read_plan(folder) returned found
      and found == saved
  }

  claim before verdict.judge(saved, round, _, heard) {
    if options.calls_file is not none {
      last storage.read_calls returned more and heard == typed + more
    } else if typed.is_empty() {
      last storage.read_record(folder, saved, round) returned record and heard == record.calls
    } else {
      heard == typed
    }
  }

  // The verdict gives the exit code and what's printed. Only a record can add to that.
  claim if succeeds {
    last verdict.judge returned answer
      and result == (if answer.is_accepted { 0 } else { 1 })
      and io.printed() is some(output)
      and output.starts_with(answer.explanation)
      and (output == answer.explanation.bytes or (typed.is_empty() and options.calls_file is none))
  }

  saved = storage.read_plan(folder)
  is_by_record = typed.is_empty() and options.calls_file is none
  calls = if is_by_record {
    storage.read_record(folder, saved, options.round).calls
  } else if options.calls_file is some(file) {
    typed + storage.read_calls(file)
  } else {
    copy typed
  }

  answer = verdict.judge(saved, options.round, options.card, calls)
  ending = if is_by_record and answer.is_accepted { finish_line(saved, options, calls) } else { "" }
  io.write_stdout(answer.explanation + ending)
  if answer.is_accepted { 0 } else { 1 }
}

// Only a record has the calls in their order, which says when a card finished.
fn finish_line(saved: Book, options: CheckOptions, calls: [Text]) -> Text {
  finishes = prizes.finishes_of(saved, options.round, [options.card.number], calls) catch _ {
    panic("a card whose claim is good has finished")
  }

  finishes[0].line()
}
