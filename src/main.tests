import server/scenarios { write_file }
import ./scenes { pet_book, play, with_plan }

test "an option that's given twice is refused, so that no file of calls is dropped" with scenarios {
  options = each("--calls first --calls second", "--card 2", "--round 1")
  with_plan(pet_book.encode(), () => {
    write_file("first", "cat")
    write_file("second", "big dog")
    result = play("check", "--card 1 {options}")
    expect result.exit_code == 2 and result.stdout == "" and result.stderr.contains("given twice")
  })
}
