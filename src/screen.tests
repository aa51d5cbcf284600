import ./notation { codes_of, rows_in }
import ./sieve { Offset }

// A text or a command takes one frame.
type Step = text(Text) | do(Command) | wait(Size)

fn paragraphs(steps: [Step]) -> List<Text> {
  var screen = Screen(Report(none)), frame: Size = 0
  for step in steps {
    match step {
      :text(text) => {
        codes = codes_of(text) + List.filled(32, u8(0))
        offsets: [Offset; 32] = [0; 32]
        var at = 0
        while at < text.size {
          size = min(text.size - at, 32)
          at += screen.type_in(Run { size, codes: codes[at..], offsets, batch_start: 2 * frame })
        }
      }
      :do(command) => screen.obey(command, frame)
      :wait(frames) => frame += frames - 1
    }

    frame += 1
  }

  rows_in(screen.finish(frame - 1).output.bytes)
}

fn words(steps: [Step]) -> Text {
  paragraphs(steps).map(row => "{row.cut_last('|').1 else panic("it has columns")}").join(" / ")
}

test "a line that stays while others roll appears once" {
  var steps: List<Step> = [:do(:roll(each(1, 2, 3, 4)))]
  for text in ["a", "b", "c", "d", "e"] { steps.append([:text(text), :do(:new_line)]) }
  expect words(steps) == "a b c d e"
}

test "a live line that's said twice appears twice" {
  expect words([:text("No."), :do(:new_line), :text("No.")]) == "No. No."
}

test "only the corrected words appear" {
  expect paragraphs([:text("the whether"), :do(:erase(6)), :text("eather")])
    == ["00:00:00|0-2|-|ok|the weather"]
}

fn with_late_correction(rows: Rows) -> Text {
  words([
    :do(:roll(rows)),
    :text("for tea"),
    :do(:new_line),
    :text("people"),
    :do(:revisit(2)),
    :do(:erase(4)),
    :text("ty"),
    :do(:revisit(1)),
    :text(" left"),
  ])
}

test "an earlier line can be corrected until it rolls off" {
  expect with_late_correction(2) == "forty people left"
  expect with_late_correction(1) == "for tea people ty left"
}

test "a correction doesn't hide damage" {
  expect words([:text("cat#"), :do(:erase(1)), :text("r")]) == "cat�r"
}

test "wrapping keeps words whole, unless one fills a line" {
  sentence = "Heavy rain will reach the northern hills by the evening of next Thursday."
  expect words([:do(:roll(each(1, 4))), :text(" ".repeat(each(0..8)) + sentence)]) == sentence
  expect words([:text("a".repeat(33))]) == "a".repeat(32) + " a"
}

test "noise in a silence doesn't make the next words early" {
  expect paragraphs([:text("#"), :wait(899), :text("Hello")])
    == ["00:00:00|0-0|-|damaged|�", "00:00:30|900-900|-|ok|Hello"]
}

test "lines that share the screen keep their own speakers" {
  expect paragraphs([:do(:speaker(1)), :text("Why?"), :do(:speaker(2)), :text("Rain.")])
    == ["00:00:00|1-1|>> S1|ok|Why?", "00:00:00|3-3|>> S2|ok|Rain."]
}

fn loaded(lines: Str) -> List<Step> {
  var steps: List<Step> = [:do(:load)]
  for text in lines.split('/') { steps.append([:text(text), :do(:new_line)]) }
  steps
}

fn shown(lines: Str) -> List<Step> { loaded(lines) + [:do(:show)] }

test "a prepared caption is timed by when it was on screen" {
  expect paragraphs(loaded("a/b") + [:wait(295), :do(:show), :wait(59), :do(:clear), :wait(99)])
    == ["00:00:10|300-360|-|ok|a b"]
}

test "a line that stays from one prepared caption to the next appears once" {
  expect words(shown("a") + shown("a/b") + shown("b/c") + shown("b/c") + shown("c/d")) == "a b c d"
  expect words(shown("title/a/b") + shown("title/b/c")) == "title a b c"
}

test "a line that stays appears once, whether it was ended or wrapped" {
  (start, stays) = ("The harbor bridge is closed by", "strong winds and heavy rain")
  expect words(shown("{start} {stays}") + shown("{stays} throughout the weekend."))
    == "{start} {stays} throughout the weekend."

  // Wrapping begins the second row with a space.
  full = "a".repeat(32)
  expect words(shown("{full} b") + shown("b/c")) == "{full} b c"
  expect words(shown("a/b ") + shown("b/c")) == "a b c"
  expect words(live("Good evening ") + shown("Good evening/friends")) == "Good evening friends"
}

test "noise between two captions doesn't bring a line back" {
  expect words(shown("a/b/c/d") + [:text("#")] + shown("b/c/d/e")) == "a b c d � e"
}

test "a row of noise doesn't crowd a line off the screen" {
  expect words(shown("a/b/c/d/#") + shown("b/c/d/e")) == "a b c d � e"
  expect words(shown("title/a/b/c") + [:text("#")] + shown("title/b/c/d")) == "title a b c � d"
}

test "a row of noise doesn't hide that a line stayed" {
  expect words(shown("title/a") + shown("#/title/b")) == "title a � b"
}

test "a row of noise doesn't misdirect a revisit" {
  lines: List<Step> = [:text("for tea"), :do(:new_line), :text("people"), :do(:new_line)]
  expect words(lines + [:text("#"), :do(:revisit(2)), :do(:erase(4)), :text("ty")])
    == "forty people �"
}

// Live lines, each of which is ended.
fn live(lines: Str) -> List<Step> { loaded(lines)[1..] }

// Adds a ! to the live line that's this far from the bottom, or else types it on a new one.
fn revisited(row: Rows) -> List<Step> { [:do(:revisit(row)), :text("!")] }

test "a row takes room from its first good character, even a space or one that has wrapped" {
  expect words(live("a/# ") + revisited(1)) == "a � !"
  expect words(live("a/#") + revisited(1)) == "a! �"

  start = "a".repeat(29)
  expect words(live("{start} b##") + revisited(1)) == "{start} b��!"
  expect words(live("{start} ###") + revisited(1)) == "{start} ! ���"
}

test "the window rolls at the frame when a row begins to take room" {
  caption: List<Step> = [:do(:load), :text("a"), :do(:speaker(2)), :text("b"), :do(:show)]
  late_text: List<Step> = [:text("#"), :wait(50), :text("e"), :wait(20)]
  expect paragraphs(caption + live("c/d") + late_text)
    == ["00:00:00|4-60|-|ok|a", "00:00:00|4-80|>> S2|damaged|b c d �e"]
}

test "a ninth row of either kind rolls the top row off" {
  expect words(live("a" + "/#".repeat(7)) + revisited(1)) == "a!" + " �".repeat(7)
  expect words(live("a" + "/#".repeat(8)) + revisited(1)) == "a" + " �".repeat(8) + " !"
  expect words(live("a" + "/#".repeat(7) + "/b") + revisited(2)) == "a" + " �".repeat(7) + " b !"
}

test "a row of noise at the top stays until it has to leave" {
  steps: List<Step> = [:do(:load), :text("a"), :do(:speaker(2)), :text("#"), :do(:speaker(1))]
  rest: List<Step> = [:text("b"), :do(:show)]
  expect paragraphs(steps + rest + live("c/d/e") + [:wait(20)] + live("f"))[..2]
    == ["00:00:00|6-11|-|ok|a", "00:00:00|6-33|>> S2|damaged|�"]
}

test "a line that's wholly lost takes no room either" {
  expect words(shown("#/rain") + shown("I/rain")) == "� rain I rain"
}

test "a line that left the screen and came back was said again" {
  expect words(shown("a") + [:do(:clear)] + shown("a")) == "a a"
  expect words(shown("a/b") + shown("b/a")) == "a b a"
  expect words(shown("a/b") + shown("b/b")) == "a b b"
  expect words(shown("No.") + [:do(:speaker(2))] + shown("No.")) == "No. / No."
}

test "copies don't match if too little is known of them, or they disagree" {
  expect words(shown("#at") + shown("#at")) == "�at �at"
  expect words(shown("#eather") + shown("weathe#")) == "�eather weathe�"
  expect words(shown("#ain") + shown("rail")) == "�ain rail"
  expect words(shown("rains") + shown("r#in")) == "rains r�in"
  expect words(shown("rain") + [:do(:speaker(2))] + shown("r#in")) == "rain / r�in"
  expect words(shown("rain") + shown("a/r#in")) == "rain a r�in"
}

test "copies that don't match as they stand are compared without their outer spaces" {
  expect words(shown("rain ") + shown("r#in")) == "rain �"
  expect words(shown("  r#in and sun") + shown("rain and s#n ")) == "rain and sun � �"

  // Outer spaces count toward the limit on marks only where the copies match as they stand.
  expect words(shown("bus ") + shown("b#s ")) == "bus �"
  expect words(shown(" bus") + shown("b#s ")) == "bus b�s"

  // A mark is no space, so it isn't left out.
  expect words(shown("rain ") + shown("rain#")) == "rain �"
  expect words(shown("rain") + shown("rain#")) == "rain rain�"
}

test "each copy keeps its own outer spaces" {
  expect words(shown("rain") + shown("rain ") + shown("rain#")) == "rain �"
  expect words(shown("rain ") + shown("r#in") + shown("rain#")) == "rain � rain�"
}

test "copies that match as they stand aren't compared again" {
  expect words(shown(" 1111111#") + shown("#1111111 ")) == "1111111 � �"
  expect words(shown(" 1111111#") + shown("#1111111")) == "11111111 � �"
}

test "blank rows match whatever their lengths, and later lines are matched below them" {
  expect words(shown("a/b/  ") + shown("{each(" ", "  ")}/b/c")) == "a b b c"
  expect words(shown("a/  /b") + shown(" /b/c")) == "a b c"
}

test "a line that wraps at a different word is a different line" {
  (full, rest) = ("a".repeat(32), "b".repeat(30))
  expect words(shown("{full} {rest} c") + shown("{rest} c")) == "{full} {rest} c {rest} c"
}

test "a first copy is made whole, even if it's live or fills its row" {
  expect words([:text("r#in"), :do(:new_line), :text("a")] + shown("rain/b")) == "rain � a b"
  (start, end) = ("a".repeat(24), "b".repeat(8))
  expect words(shown("{start}########") + shown(start + end)) == "{start}{end} ��������"
}

test "later copies are compared with the whole line" {
  expect words(shown("bus 2#") + shown("bus 21") + shown("bus 24")) == "bus 21 � bus 24"
  expect words(shown("rain") + shown("r#in") + shown("r#in")) == "rain � �"
}

test "the highest exact match wins, or else the highest match" {
  expect words(shown("bus 2#/bus 24") + shown("bus 24")) == "bus 2� bus 24"
  expect words(shown("bus 2#/ bus 24 ") + shown("bus 24")) == "bus 2� bus 24"
  expect words(shown("bus 2# /bus #4") + shown("bus 24")) == "bus 24 � bus �4"
  expect words(shown("bus 2#/bus #4") + shown("bus 24")) == "bus 24 � bus �4"
}

test "a line that turns out to be blank keeps its marks" {
  expect paragraphs(shown(" #  ") + shown("    ")) == ["00:00:00|3-7|-|damaged|�"]
  expect paragraphs(shown("    ") + shown(" #  ")) == ["00:00:00|7-7|-|damaged|�"]
}

test "a later copy's marks have that copy's speaker and frames" {
  var steps = List<Step>()
  for question in ["Why?", "W#y?"] {
    steps.append([:do(:load), :do(:speaker(1)), :text(question)])
    steps.append([:do(:speaker(2)), :text("Rain."), :do(:show), :wait(4)])
  }

  expect paragraphs(steps) == [
    "00:00:00|5-15|>> S1|ok|Why?",
    "00:00:00|5-15|>> S2|ok|Rain.",
    "00:00:00|15-19|>> S1|damaged|�",
  ]
}

test "a line that stays doesn't lengthen another speaker's paragraph" {
  question: List<Step> = [:do(:load), :do(:speaker(1)), :text("Why?")]
  answer: List<Step> = [:do(:speaker(2)), :text("Rain."), :do(:show)]

  // The answer leaves at frame 9, and comes back ten seconds later.
  alone = question + [:do(:show), :wait(294)]
  expect paragraphs(question + answer + alone + question + answer + [:do(:clear)])
    == ["00:00:00|5-9|>> S1|ok|Why?", "00:00:00|5-9|>> S2|ok|Rain.", "00:00:10|309-310|S2|ok|Rain."]
}

test "a caption that's abandoned at a load or a roll is dropped, unless it's damaged" {
  next = each(shown("b"), [:do(:roll(2)), :text("b")])
  expect words(loaded("a") + next) == "b"
  expect words(loaded("a/##") + next) == "a �� b"
}

test "a caption that's still being loaded at the end is shown then, damaged or not" {
  expect paragraphs(loaded("a") + [:wait(200)]) == ["00:00:06|202-202|-|ok|a"]
  expect words(loaded("a#")) == "a�"
  expect words(shown("a/b") + loaded("b/c")) == "a b c"
  expect words(shown("a/sunny days") + loaded("sunny d")) == "a sunny days sunny d"
  expect paragraphs(shown("a") + [:do(:load), :wait(9)]) == ["00:00:00|3-13|-|ok|a"]
}

test "a caption with too many lines loses none" {
  expect words(shown("a/b/c/d/e/f")) == "a b c d e f"
}

test "a clear or a pause doesn't split a word that's being loaded" {
  expect words([:do(:load), :text("sun"), :do(:clear), :wait(200), :text("ny"), :do(:show)])
    == "sunny"
}

test "a stray show changes nothing" {
  expect words([:text("sun"), :do(:show), :text("ny")]) == "sunny"
}
