fn words_of(text: Str) -> Text? {
  phrase = try Phrase.parse(text)
  phrase.codes[phrase.first..].utf8_lossy()
}

test "a phrase's words are its runs of letters and digits" {
  expect words_of("Sunny days!") == "sunny days"
  expect words_of(" --BUS  24, isn't it?") == "bus 24 isn t it"
  expect words_of("@AZ[`az\{/09:~") == "az az 09"
}

test "a phrase has at most 64 characters, all printable ASCII, and a letter or a digit" {
  expect words_of("a".repeat(64)) == "a".repeat(64)
  expect words_of(each("a".repeat(65), "a".repeat(64) + " ")) is none
  expect words_of(each("", " ", "?!", "caf\u{e9}", "a\tb", "a\u{1f}", "a\u{7f}")) is none
}
