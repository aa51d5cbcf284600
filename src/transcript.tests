import sim
import ./notation { line_of, rows_in }

fn paragraphs(lines: [Line], label: Text? = none) -> List<Text> {
  var transcript = Transcript(), output = Output(label)
  transcript.add(lines, edit output)
  transcript.end_paragraph(edit output)
  rows_in(output.bytes)
}

test "words are joined by single spaces, and blank lines are left out" {
  expect paragraphs([
    line_of("  ", 0, 1),
    line_of(" Good   evening ", 30, 40),
    line_of("all.", 50, 60),
  ]) == ["00:00:01|30-60|-|ok|Good evening all."]
  expect paragraphs([line_of("", 0, 1)]).is_empty()
}

test "a pause of over three seconds ends a paragraph" {
  expect paragraphs([line_of("a", 0, 10), line_of("b", 100, 110), line_of("c", 201, 210)])
    == ["00:00:00|0-110|-|ok|a b", "00:00:06|201-210|-|ok|c"]
}

test "only a change of speaker gets arrows" {
  expect paragraphs([line_of("a", 0, 1, 1), line_of("b", 2, 3, 12), line_of("c", 300, 301, 12)])
    == ["00:00:00|0-1|>> S1|ok|a", "00:00:00|2-3|>> S12|ok|b", "00:00:10|300-301|S12|ok|c"]
}

test "a long speech is divided at a sentence after 30 seconds, or else at 60" {
  expect paragraphs([line_of("a.", 0, 898), line_of("b?", 899, 899), line_of("c", 900, 901)])
    == ["00:00:00|0-899|-|ok|a. b?", "00:00:30|900-901|-|ok|c"]
  expect paragraphs([line_of("a", 0, 1798), line_of("b", 1799, 1799), line_of("c", 1800, 1801)])
    == ["00:00:00|0-1799|-|ok|a b", "00:01:00|1800-1801|-|ok|c"]
}

test "each damaged character is marked, and so is its paragraph alone" {
  expect paragraphs([line_of("r##n", 0, 1), line_of("stops", 2, 3), line_of("play", 300, 301)])
    == ["00:00:00|0-3|-|damaged|r��n stops", "00:00:10|300-301|-|ok|play"]
}

test "a label comes first, and times go on for decades" {
  thirty_years = 30 * 365 * 86_400 * 30
  expect paragraphs([line_of("a", thirty_years - 1, thirty_years)], "news.cap")
    == ["news.cap|262799:59:59|28382399999-28382400000|-|ok|a"]
}

// The room for words and headings is checked at run time, so these try the most that can be needed.
test "a line of nothing but marks fits, however full the paragraph is" {
  for size in 0..1100 {
    var lines = List.filled(size / 2, line_of("a", 0, 0))
    lines.append([line_of("b".repeat(1 + size % 2), 0, 0), line_of("#".repeat(32), 0, 0)])
    expect paragraphs(lines)[0].ends_with("b {"�".repeat(32)}")
  }
}

test "the longest heading fits" {
  frame = 1 << 55
  expect paragraphs([line_of("#", frame, frame, 31)])
    == ["333599972397:48:52|{frame}-{frame}|>> S31|damaged|�"]
}

test "a long transcript that's printed early gives its memory back" {
  var transcript = Transcript(), output = Output(none)
  lines = List.filled_by(10_000, number => line_of("a", 100 * number, 100 * number))
  transcript.add(lines, edit output)
  size = output.bytes.size
  output.clear()
  var buffer = output.take_bytes()
  expect sim.bytes_allocated(() => buffer.grow_to(size, 0)) >= size
}
