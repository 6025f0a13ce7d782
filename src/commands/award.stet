// bingo award FOLDER --round N N-CODE...
part of main

fn run_award(folder: cli.File, cards: [CardId], round: Int) -> u8 {
  // No award is shown until it's saved.
  claim before io.write_stdout(_) { io.save returned _ or Record.award failed _ }

  saved = storage.read_plan(folder)
  var finishes = List<prizes.CardFinish>()
  changed = storage.change_record(folder, saved, round, (edit record) => {
    finishes = record.award(saved, cards)
  }) catch prizes.NoBingo(lacking) {
    io.write_stdout(lacking.cards.map(card => "No bingo for card {card}.\n").join(""))
    return 1
  }

  io.write_stdout(finishes.map(finish => finish.line()).join("") + changed.award_line(saved))
  0
}
