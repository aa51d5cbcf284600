import ./notation { line_of, rows_in }

fn results(phrase: Str, lines: [Line], label: Text? = none) -> List<Text> {
  var search = Search([Phrase.parse(phrase) else panic("it's a phrase")])
  var output = Output(label)
  search.add(lines, edit output)
  expect search.has_result == not output.bytes.is_empty()
  rows_in(output.bytes)
}

test "a result has the whole of its lines, with single spaces, however long the pause between" {
  lines = [
    line_of("dusk", 0, 1),
    line_of("  a  sun#y ", 60, 70),
    line_of("days. Hazy", 9000, 9001),
    line_of("sky"),
  ]
  expect results("sunny days", lines) == ["00:00:02|60-9001|-|possible|a sun�y days. Hazy"]
}

test "each line in which a match ends gives one result" {
  lines = [line_of("la", 1, 2, 7), line_of("la l# la la", 3, 4, 7), line_of("la", 5, 6, 7)]
  expect results("la la", lines, "a.cap")
    == ["a.cap|00:00:00|1-4|S7|exact|la la l� la la", "a.cap|00:00:00|3-6|S7|exact|la l� la la la"]
}

test "a result's frames are the lowest and the highest of any of its lines" {
  expect results("a b c", [line_of("a", 40, 50), line_of("b", 30, 99), line_of("c", 60, 70)])
    == ["00:00:01|30-99|-|exact|a b c"]
}

test "a line that adds nothing is passed over, and any other speaker's line ends a match" {
  var stayed = line_of("rain", 0, 900, each(1, 2))
  stayed.origin = :stayed
  (sunny, days) = (line_of("sunny", 1, 2, 1), line_of("days", 3, 4, 1))
  expect results("sunny days", [sunny, stayed, line_of("  ", 0, 900, each(1, 2)), days])
    == ["00:00:00|1-4|S1|exact|sunny days"]
  expect results("sunny days", [sunny, line_of("#", 2, 3, 2), days]).is_empty()
  expect results("sunny days", [sunny, line_of("days", 3, 4, 2)]).is_empty()
}

test "the longest match is found wherever it comes in a long speech" {
  longest = [line_of("so a")] + List.filled(62, line_of(".")) + [line_of("b2")]
  for size in max_text_size - 140..max_text_size + 10 {
    before = List.filled((size - 2) / 32, line_of("x".repeat(31)))
      + [line_of("y".repeat(1 + (size - 2) % 32))]
    expect results("a b2", before + longest) == ["00:00:00|0-0|-|exact|so a {". ".repeat(62)}b2"]
    expect results("a b2", before + [line_of("a.")] + longest[1..]).is_empty()
  }
}

test "the longest heading fits" {
  frame = 1 << 55
  expect results("a", [line_of("a#", frame, frame, 31)])
    == ["333599972397:48:52|{frame}-{frame}|S31|possible|a�"]
}
