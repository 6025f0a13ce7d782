// bingo check FOLDER --round N --card N-CODE [CALL...]
part of main

fn run_check(folder: cli.File, take calls: List<Text>, options: CheckOptions) -> u8 {
  // The claim that's judged is the one that was asked about, by the book in that folder.
  claim before verdict.judge(saved, round, card, _) {
    round == options.round
      and card == options.card
      and last io.read(name, _) returned contents
      and name == storage.plan_file(folder)
      and last Book.decode(read) returned found
      and read == contents
      and found == saved
  }

  claim before verdict.judge(_, _, _, heard) {
    if options.calls_file is none {
      heard == old calls
    } else {
      last storage.read_calls returned more and heard == old calls + more
    }
  }

  claim if succeeds {
    last verdict.judge returned answer
      and result == (if answer.is_accepted { 0 } else { 1 })
      and io.printed() == answer.explanation.bytes
  }

  saved = storage.read_plan(folder)
  if options.calls_file is some(file) { calls.append(storage.read_calls(file)) }
  answer = verdict.judge(saved, options.round, options.card, calls)
  io.write_stdout(answer.explanation)
  if answer.is_accepted { 0 } else { 1 }
}

fn run_check_by_record(folder: cli.File, round: Int, card: CardId) -> u8 {
  // The claim that was asked about is judged by that folder's book, and its record of that round.
  claim before verdict.judge(saved, judged_round, judged_card, heard) {
    judged_round == round
      and judged_card == card
      and last storage.read_plan(folder) returned found
      and found == saved
      and last storage.read_record(folder, saved, round) returned record
      and heard == record.calls
  }

  claim if succeeds {
    last verdict.judge returned answer
      and result == (if answer.is_accepted { 0 } else { 1 })
      and io.printed() is some(output)
      and output.starts_with(answer.explanation)
  }

  saved = storage.read_plan(folder)
  record = storage.read_record(folder, saved, round)
  answer = verdict.judge(saved, round, card, record.calls)
  if not answer.is_accepted {
    io.write_stdout(answer.explanation)
    return 1
  }

  finishes = prizes.finishes_of(saved, round, [card.number], record.calls) catch _ {
    panic("a card whose claim is good has finished")
  }

  io.write_stdout(answer.explanation + finishes[0].line())
  0
}
