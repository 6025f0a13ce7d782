test "no line is counted on to end before a closing mark or a small kana, or after an opening mark" {
  marked =
    each("「コー|ヒー」|を|買っ|た。|次", "Tokyo|へ|3|回", "🐶|🐱", "-5", "a/b", "a-|b", "བོད་|སྐད")
  word = marked.replace("|", "")
  var found = copy word
  for at in reverse places_where(word, (left, right) => allows_break(left, right)) {
    found.insert(at, "|")
  }

  expect found == marked
}
