// bingo call FOLDER --round N [CALL...]
// bingo calls FOLDER --round N
part of main

fn run_call(folder: cli.File, calls: [Text], round: Int) -> u8 {
  // No call is shown until it's saved.
  claim before io.write_stdout(_) { io.save returned _ }

  saved = storage.read_plan(folder)
  changed = storage.change_record(folder, saved, round, (edit record) => {
    if calls.is_empty() { record.draw(saved) } else { record.call(saved, calls) }
  })

  io.write_stdout(changed.last_calls(if calls.is_empty() { 1 } else { calls.size }))
  0
}

fn run_calls(folder: cli.File, round: Int) -> u8 {
  saved = storage.read_plan(folder)
  record = storage.read_record(folder, saved, round)
  io.write_stdout(record.history(saved))
  0
}
