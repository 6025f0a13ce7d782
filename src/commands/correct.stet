// bingo correct FOLDER --round N --call K CALL
part of main

fn run_correct(folder: cli.File, call: Str, options: CorrectOptions) -> u8 {
  // The correction that's made is the one that was asked for.
  claim before Record.correct(_, _, number, typed) { number == options.call and typed == call }

  // The line that's shown is from a record that has been saved, by this run or an earlier one.
  claim before io.write_stdout(shown) {
    (last storage.save_record(_, _, now) returned _ and shown == now.call_line(options.call).bytes)
      or (last storage.read_record returned was and shown == was.call_line(options.call).bytes)
  }

  saved = storage.read_plan(folder)
  changed = storage.change_record(folder, saved, options.round, (edit record) => {
    record.correct(saved, options.call, call)
  })

  io.write_stdout(changed.call_line(options.call))
  0
}
