fn picture(face: Str, name: Str) -> Label { Label { kind: :picture, face, name } }

test "a lettered number is found with or without its own letter" {
  index = Index.new(numbers(75, true))
  expect ["B1", "b15", "I16", "16", "N45", "G46", "O75"].map(typed => index.find(typed))
    == [0, 14, 15, 15, 44, 45, 74]
  expect index.find(each("B16", "76", "0", "")) is none
}

test "a picture is found by its name or by itself" {
  index = Index.new([picture("🍦", "Ice cream"), picture("☀\u{fe0f}", "sun")])
  expect index.find(each("ice  CREAM ", "🍦")) == 0
  expect index.find(each("sun", "☀", "☀\u{fe0f}")) == 1
}

test "labels that could be confused are refused" {
  expect Index.new([picture("🍎", "apple"), picture("🍏", "Apple")]) fails Clash { position: 1 }
  expect Index.new([picture("🍎", "apple"), picture("🍎", "fruit")]) fails Clash { position: 1 }
}

test "a name that was pasted with a no-break space is found as it's typed" {
  expect Index.new([picture("🍦", "ice\u{a0}cream")]).find("ice cream") == 0
}
