// A text or a command takes one frame. In a text, # is a damage mark.
type Step = text(Text) | do(Command) | wait(Size)

fn paragraphs(steps: [Step]) -> List<Text> {
  var screen = Screen(Transcript(none)), frame: Size = 0
  for step in steps {
    match step {
      :text(text) => {
        codes = text.bytes.replace("#", [0x7f])
        offsets = List.filled(codes.size, u16(0))
        screen.type_in(Run { codes, offsets, base_frame: frame })
      }
      :do(command) => screen.obey(command, frame)
      :wait(frames) => frame += frames - 1
    }

    frame += 1
  }

  screen.finish()
  screen.transcript.output.lines().map(row => row.utf8_lossy().replace("\t", "|"))
}

fn words(steps: [Step]) -> Text {
  paragraphs(steps).map(row => "{row.cut_last('|').1 else panic("it has columns")}").join(" / ")
}

test "a line that stays while others roll appears once" {
  var steps: List<Step> = [:do(:roll(each(1, 2, 3, 4)))]
  for text in ["a", "b", "c", "d", "e"] { steps.append([:text(text), :do(:new_line)]) }
  expect words(steps) == "a b c d e"
}

test "a live line that's said twice appears twice" {
  expect words([:text("No."), :do(:new_line), :text("No.")]) == "No. No."
}

test "only the corrected words appear" {
  expect paragraphs([:text("the whether"), :do(:erase(6)), :text("eather")])
    == ["00:00:00|0-2|-|ok|the weather"]
}

fn with_late_correction(rows: Rows) -> Text {
  words([
    :do(:roll(rows)),
    :text("for tea"),
    :do(:new_line),
    :text("people"),
    :do(:revisit(2)),
    :do(:erase(4)),
    :text("ty"),
    :do(:revisit(1)),
    :text(" left"),
  ])
}

test "an earlier line can be corrected until it rolls off" {
  expect with_late_correction(2) == "forty people left"
  expect with_late_correction(1) == "for tea people ty left"
}

test "a correction doesn't hide damage" {
  expect words([:text("cat#"), :do(:erase(1)), :text("r")]) == "cat�r"
}

test "wrapping keeps words whole, unless one fills a line" {
  sentence = "Heavy rain will reach the northern hills by the evening of next Thursday."
  expect words([:do(:roll(each(1, 4))), :text(" ".repeat(each(0..8)) + sentence)]) == sentence
  expect words([:text("a".repeat(33))]) == "a".repeat(32) + " a"
}

test "noise in a silence doesn't make the next words early" {
  expect paragraphs([:text("#"), :wait(899), :text("Hello")])
    == ["00:00:00|0-0|-|damaged|�", "00:00:30|900-900|-|ok|Hello"]
}

test "lines that share the screen keep their own speakers" {
  expect paragraphs([:do(:speaker(1)), :text("Why?"), :do(:speaker(2)), :text("Rain.")])
    == ["00:00:00|1-1|>> S1|ok|Why?", "00:00:00|3-3|>> S2|ok|Rain."]
}
