import random { Rng }
import ./broadcast { Broadcast }
import ./phrase { Phrase }
import ./plain
import ./plain_search
import ./sieve { block_size }
import ./tape { Tape }
import ./wire { Command }

fn decode(
  stream: [u8],
  piece_size: Int = 1 << 16,
  wanted: [Text] = [],
  speech_only: Bool = false,
) -> Text {
  parsed = wanted.map(text => Phrase.parse(text) else panic("it's a phrase"))
  var decoder = Decoder(Report(none, parsed, is_speech_only: speech_only))
  for piece in stream.chunks(piece_size) { decoder.add(piece) }
  report = decoder.finish()
  report.output.bytes.utf8() else panic("a report is UTF-8")
}

// Its erase fills bytes 4 to 7 after the silence.
fn corrected_word(silence: Int) -> Tape {
  var tape = Tape {}
  tape.wait(silence)
  tape.say("raid")
  tape.send(:erase(1))
  tape.say("n")
  tape
}

test "silence has no transcript" {
  expect decode(List.filled(each(0, 2, 10_000), padding)) == ""
}

test "a doubled erase removes one character, and two of them remove two" {
  var tape = corrected_word(30)
  expect decode(tape.bytes) == "00:00:01\t30-34\t-\tok\train\n"
  tape.send(:erase(1))
  tape.send(:erase(1))
  expect decode(tape.bytes) == "00:00:01\t30-37\t-\tok\tra\n"
}

test "a command with a flipped bit acts once, even across the edge of a block or a batch" {
  silence = each(block_size, batch_size, 2 * batch_size) / 2 - each(0..7)
  for byte in 4..8 {
    for bit in 0..8 {
      var tape = corrected_word(silence)
      tape.flip(2 * silence + byte, bit)
      expect decode(tape.bytes).ends_with("\t{silence}-{silence + 4}\t-\tok\train\n")
    }
  }
}

test "a command that's lost in both copies is marked" {
  var tape = corrected_word(0)
  tape.flip(4, 0)
  tape.flip(7, 0)
  expect decode(tape.bytes) == "00:00:00\t0-4\t-\tdamaged\traid����n\n"
}

test "every character is marked, whichever bit flips" {
  for code in 0x20..0x7f {
    for bit in 0..8 {
      var tape = Tape {}
      tape.say("<{Char(u8(code))}>")
      tape.flip(1, bit)
      expect decode(tape.bytes) == "00:00:00\t0-1\t-\tdamaged\t<�>\n"
    }
  }
}

test "half a frame at the end is marked" {
  silence = each(0, batch_size / 2 - 1, batch_size / 2, batch_size / 2 + 1)
  stream = List.filled(2 * silence, padding) + [u8('a')]
  expect decode(stream, each(1, 5000)).ends_with("\t{silence}-{silence}\t-\tdamaged\ta�\n")
}

// There are few of these, so that one caption often repeats a line of another.
const phrases: List<Text> = ["No.", "rain", " ", "a  b ", "the weather in the northern hills?"]

fn any_phrase(edit rng: Rng) -> Text { phrases[rng.below(phrases.size)] }

fn any_command(edit rng: Rng) -> Command {
  small = u8(rng.between(1, 4))
  match rng.below(10) {
    0 => :roll(small)
    1 => :load
    2 => :show
    3 => :clear
    4 => :speaker(small)
    5 => :erase(small * small)
    6 => :revisit(small)
    else => :new_line
  }
}

// Sends text, commands and noise in no sensible order, and then damages them.
fn any_stream(edit rng: Rng) -> List<u8> {
  var tape = Tape {}
  is_monologue = rng.below(3) == 0  // Only then does a paragraph grow long.
  for _ in 0..rng.below(600) {
    match rng.below(12) {
      0..=3 => tape.say(any_phrase(edit rng))
      4..=6 => {
        command = any_command(edit rng)
        if not (is_monologue and command is :speaker(_)) { tape.send(command) }
      }
      7 => {
        tape.send(:load)
        for _ in 0..rng.below(6) {
          tape.say(any_phrase(edit rng))
          tape.send(:new_line)
        }

        tape.send(:show)
      }
      8 => if rng.below(4) == 0 { tape.bytes.extend(rng.bytes(2 * rng.below(30))) }
      9 => if not is_monologue { tape.wait(rng.between(80, 100)) }
      else => tape.wait(rng.below(30))
    }
  }

  for _ in 0..rng.below(1 + tape.bytes.size / 50) {
    tape.flip(rng.below(tape.bytes.size), rng.below(8))
  }

  if rng.below(4) == 0 { tape.bytes.pop() }
  tape.bytes
}

test "the text and frame numbers match the plain decoder's" (seed: u64, piece_size: u16) {
  var rng = random.new(seed)
  stream = any_stream(edit rng)
  expect decode(stream, Int(piece_size) + 1) == plain.decode(stream)
}

test "they match on a pause of any length near the limit, wherever it falls in a block" {
  for next in [u8('b'), 0x01] {
    var stream = List<u8>()
    for gap in 178..184 {
      // As 5 and 64 have no common factor, the pause comes after each lane in turn.
      stream.extend(concat([[next], "a aa", List.filled(gap, padding)]).repeat(2 * block_size))
    }

    expect decode(stream) == plain.decode(stream)
  }
}

test "they match when lines wrap and are revisited for many screens" (seed: u64) {
  var rng = random.new(seed), tape = Tape {}
  for _ in 0..400 {
    tape.send(
      if rng.below(4) == 0 { any_command(edit rng) } else { :revisit(u8(rng.between(1, 4))) }
    )
    tape.say(any_phrase(edit rng) + any_phrase(edit rng))
  }

  expect decode(tape.bytes) == plain.decode(tape.bytes)
}

test "they match on rows of noise that pile up, wrap, and go on with text" (seed: u64) {
  var rng = random.new(seed), tape = Tape {}
  (noise, commands) = (rng.between(1, 12), rng.between(1, 12))
  for _ in 0..600 {
    if rng.below(2 + noise) < 2 {
      tape.say(any_phrase(edit rng))
    } else {
      tape.bytes.grow_by(2 * rng.between(1, if rng.below(4) == 0 { 40 } else { 2 }), 0)
    }

    if rng.below(4) == 0 { continue }
    tape.send(if rng.below(commands) == 0 { any_command(edit rng) } else { :new_line })
  }

  expect decode(tape.bytes) == plain.decode(tape.bytes)
}

test "they match on any bytes at all" (stream: List<u8>) {
  expect decode(stream) == plain.decode(stream)
}

test "they match on every possible frame" {
  for first in 0..256 {
    var stream = List<u8>()
    for second in 0..256 { stream.extend([u8(first), u8(second), 'a', 'b']) }
    expect decode(stream) == plain.decode(stream)
  }
}

fn Tape.say_damaged(edit self, text: Str, columns: [Int], edit rng: Rng) {
  start = @bytes.size
  @say(text)
  for column in columns { @flip(start + column, rng.below(8)) }
}

// A mark or two can hide the difference between these.
const lookalikes: List<Text> = [
  "bus 21 a", "bus 24 a", "bus 24 .", "bus 24", "       .", "        ", " bus 24 a", "bus 24  ",
  "  bus 21 ",
]

test "they match on damaged lines that look alike" (seed: u64) {
  var rng = random.new(seed), tape = Tape {}
  for _ in 0..100 {
    tape.send(if rng.below(6) == 0 { any_command(edit rng) } else { :load })
    for _ in 0..rng.below(6) {
      line = lookalikes[rng.below(lookalikes.size)]
      hits = rng.sample(List.filled_by(line.size, column => column), rng.below(1 + rng.below(4)))
      tape.say_damaged(line, hits, edit rng)
      tape.send(if rng.below(10) == 0 { any_command(edit rng) } else { :new_line })
    }

    tape.send(:show)
    tape.wait(rng.below(120))
  }

  expect decode(tape.bytes) == plain.decode(tape.bytes)
}

// These are made of the words that `any_stream` sends.
const sought: List<Text> = [
  "no", "rain rain", "No, a b", "b a", "hills the weather", "northern hills no",
]

test "a search's results are the plain search's" (seed: u64, piece_size: u16) {
  var rng = random.new(seed)
  stream = any_stream(edit rng)
  wanted = rng.sample(sought, rng.between(1, 3))
  expect decode(stream, Int(piece_size) + 1, wanted) == plain_search.results(wanted, stream)
}

test "they're the same in one long speech, whose lines stay and are mended" (seed: u64) {
  var rng = random.new(seed), tape = Tape {}
  for _ in 0..300 {
    tape.send(:load)
    for _ in 0..rng.below(5) {
      line = lookalikes[rng.below(lookalikes.size)]
      tape.say_damaged(line, List.filled_by(rng.below(3), _ => rng.below(line.size)), edit rng)
      tape.send(:new_line)
    }

    tape.send(:show)
  }

  wanted: List<Text> = ["bus 24 a bus", "24 a"]
  expect decode(tape.bytes, wanted: wanted) == plain_search.results(wanted, tape.bytes)
}

// Many lines of these differ only in their descriptions, and some are split by wrapping.
const sounds_and_words: List<Text> = [
  "[hums]",
  "[bang]",
  "[]",
  "[",
  "]",
  " ",
  "rain",
  " rain.",
  "up ",
  "[a busy pub at dusk]",
]

// Sends live lines and rolling captions, with descriptions, corrections and damage.
fn described_stream(edit rng: Rng) -> List<u8> {
  var tape = Tape {}, lines = List<Text>()
  for _ in 0..rng.below(150) {
    pieces = List.filled_by(rng.below(5), _ => sounds_and_words[rng.below(sounds_and_words.size)])
    lines.push(pieces.join(""))
    is_prepared = rng.below(2) == 0
    if is_prepared { tape.send(:load) }
    for line in lines.last_items(if is_prepared { 3 } else { 1 }) {
      tape.say(line)
      tape.send(if rng.below(4) == 0 { any_command(edit rng) } else { :new_line })
    }

    if is_prepared { tape.send(:show) }
    tape.wait(rng.below(100))
  }

  for _ in 0..rng.below(1 + tape.bytes.size / 50) {
    tape.flip(rng.below(tape.bytes.size), rng.below(8))
  }

  tape.bytes
}

test "with or without descriptions, a transcript and a search are the plain ones" (
  seed: u64,
  piece_size: u16,
  speech_only: Bool,
) {
  var rng = random.new(seed)
  stream = described_stream(edit rng)
  wanted: List<Text> = ["rain up", "hums"]
  expect decode(stream, Int(piece_size) + 1, [], speech_only) == plain.decode(stream, speech_only)
  expect decode(stream, Int(piece_size) + 1, wanted, speech_only)
    == plain_search.results(wanted, stream, speech_only)
}

// The remaining tests don't take their answers from the plain decoder or search, so they'd catch a
// mistake that those share with the real ones. They go by what was sent, or by what the same stream
// gives without its damage, or without `--speech-only`.

// Sends numbered lines in each style, and returns where the text and padding bytes are.
fn send_numbered_lines(edit tape: Tape, count: Int, edit rng: Rng) -> List<Int> {
  for number in 0..count {
    if rng.below(5) == 0 { tape.wait(rng.below(200)) }
    if rng.below(2) == 0 {
      tape.send(:roll(u8(rng.between(1, 4))))
      tape.say("line wrong")
      tape.send(:erase(5))
      tape.say("{number}")
    } else {
      tape.send(:load)
      if number > 0 and rng.below(2) == 0 { tape.say("line {number - 1}") }
      tape.send(:new_line)
      tape.say("line {number}")
      tape.send(:show)
    }
  }

  List.filled_by(tape.bytes.size, at => at).filter(at => tape.bytes[at] % 128 is not 1..=31)
}

fn words_of(tape: Tape, speech_only: Bool = false) -> Text {
  decode(tape.bytes, speech_only: speech_only)
    .lines()
    .map(row => "{row.split('\t').list()[4]}")
    .join(" ")
}

test "every line that was sent appears once, in order" (seed: u64, count: u8) {
  var rng = random.new(seed), tape = Tape {}
  _ = send_numbered_lines(edit tape, count, edit rng)
  expect words_of(tape) == List.filled_by(count, number => "line {number}").join(" ")
}

test "wherever a broadcast is cut in two, one part has each character that was read" (seed: u64) {
  var rng = random.new(seed), tape = Tape {}, read = ""
  for caption in 0..6 {
    is_live = rng.below(3) == 0
    tape.send(if is_live { :roll(u8(rng.between(1, 4))) } else { :load })
    for row in 0..rng.between(1, 6) {
      tape.say("row {row} of {caption}")
      tape.send(:new_line)
      read.add("row{row}of{caption}")
    }

    tape.wait(rng.below(5))
    if not is_live { tape.send(:show) }
  }

  for cut in 0..tape.bytes.size by 2 {
    parts = [tape.bytes[..cut], tape.bytes[cut..]].map(bytes => words_of(Tape { bytes }))
    expect parts.join("").replace(" ", "") == read
  }
}

test "a broadcast's words, speakers and frames are those that were sent" (
  seed: u64,
  damages_commands: Bool,
  piece_size: u16,
) {
  sent = Broadcast(seed, damages_commands)
  expect decode(sent.tape.bytes, Int(piece_size) + 1) == sent.transcript()
  expect plain.decode(sent.tape.bytes) == sent.transcript()
}

test "each damaged byte outside a command leaves exactly one mark" (seed: u64, count: u8) {
  var rng = random.new(seed), tape = Tape {}
  places = send_numbered_lines(edit tape, count, edit rng)
  hits = rng.sample(places, rng.below(1 + places.size / 4))
  for at in hits { tape.flip(at, rng.below(8)) }
  expect decode(tape.bytes).count("�") == hits.size
}

// Lines whose numbers are close differ in every column.
fn distinct_line(number: Int, size: Int) -> Text {
  List.filled_by(size, column => u8('a') + u8((number + column) % 26)).utf8_lossy()
}

// Returns the damaged columns of each copy of a line. The first two copies lose at most a quarter
// of it between them, and each later one at most a quarter by itself.
fn light_damage(size: Int, copies: Int, edit rng: Rng) -> List<List<Int>> {
  columns = List.filled_by(size, column => column)
  var damage = List.filled_by(copies - 1, _ => rng.sample(columns, rng.between(0, size / 4)))
  second = damage[0].split_off(rng.between(0, damage[0].size))
  damage.insert(1, second)
  damage
}

// Sends a line with any spaces around it. It's ended, or else filled so that the next one wraps.
fn Tape.say_in_any_layout(edit self, line: Str, hits: [Int], edit rng: Rng) {
  indent = rng.below(min(32 - line.size, 3))
  (room, wraps) = (32 - indent - line.size, rng.below(2) == 0)
  text = " ".repeat(indent) + line + " ".repeat(if wraps { room } else { rng.below(min(room, 3)) })
  @say_damaged(text, hits.map(column => indent + column), edit rng)
  if not wraps { @send(:new_line) }
}

type Layout =
  | after_speakers  // A speaker command comes before each row, and a pause after each caption.
  | varied          // Rows have any outer spaces, and are ended or wrapped.

// Rolls some lines up the screen. Each has to appear once, and so do the marks of all its copies.
fn expect_lines_to_roll(seed: u64, layout: Layout, max_size: Int, is_damaged: Bool) {
  var rng = random.new(seed), tape = Tape {}, expected = List<Text>()
  (rows, count) = (rng.between(2, 4), rng.between(1, 20))
  lines = List.filled_by(count, number => distinct_line(number, rng.between(1, max_size)))
  damage = lines.map(line => light_damage(if is_damaged { line.size } else { 0 }, rows, edit rng))
  for caption in 0..count + rows - 1 {
    is_live = caption == 0 and rng.below(2) == 0
    tape.send(if is_live { :roll(4) } else { :load })
    for number in max(caption - rows + 1, 0)..min(caption + 1, count) {
      hits = damage[number][caption - number]
      match layout {
        :after_speakers => {
          tape.send(:speaker(u8(1 + number / 3)))
          tape.say_damaged(lines[number], hits, edit rng)
        }
        :varied => tape.say_in_any_layout(lines[number], hits, edit rng)
      }

      if number == caption { expected.push(lines[number]) }
      if not hits.is_empty() { expected.push("�".repeat(hits.size)) }
    }

    if not is_live { tape.send(:show) }
    if layout is :after_speakers { tape.wait(rng.below(400)) }
  }

  expect words_of(tape) == expected.join(" ")
}

test "a line with lightly damaged copies appears once, with all their marks" (seed: u64) {
  expect_lines_to_roll(seed, :after_speakers, max_size: 32, is_damaged: true)
}

test "a line that stays appears once, however each of its copies is laid out" (
  seed: u64,
  is_damaged: Bool,
) {
  expect_lines_to_roll(seed, :varied, max_size: 31, is_damaged: is_damaged)
}

test "undamaged lines are taken for one just when they differ only in their outer spaces" {
  var lines: List<Text> = [""]
  for _ in 0..4 {
    lines = [""] + lines.flat_map(line => [line + " ", line + "a", line + "b"])
  }

  for first in lines {
    for second in lines {
      var tape = Tape {}
      for line in [first, second] {
        tape.send(:load)
        tape.say(line)
        tape.send(:show)
      }

      said = if first.trim() == second.trim() { copy first } else { "{first} {second}" }
      expect words_of(tape) == said.words().list().join(" ")
    }
  }
}

// Ends the line, and returns where a byte of padding would have a row to itself.
fn Tape.leave_gap(edit self) -> Int {
  @send(:new_line)
  at = @bytes.size
  @wait(1)
  @send(:new_line)
  at
}

// Sends captions, live lines and corrections, and returns the gaps between their lines. Every
// caption is shown, since a mark is meant to put an abandoned one on air.
fn send_with_gaps(edit tape: Tape, edit rng: Rng) -> List<Int> {
  var gaps: List<Int> = [tape.leave_gap()]
  for _ in 0..rng.below(12) {
    match rng.below(8) {
      0..=2 => {
        tape.send(:load)
        for _ in 0..rng.below(7) {
          gaps.push(tape.leave_gap())
          tape.say(any_phrase(edit rng))
        }

        gaps.push(tape.leave_gap())
        tape.send(:show)
      }
      3 | 4 => {
        tape.send(:revisit(u8(rng.between(1, 4))))
        tape.send(:erase(u8(rng.between(1, 8))))
      }
      5 => {
        command = any_command(edit rng)
        if command is not :load { tape.send(command) }
      }
      else => {}
    }

    if rng.below(3) > 0 { tape.say(any_phrase(edit rng)) }
    gaps.push(tape.leave_gap())
  }

  gaps
}

// Each word that isn't a mark, with its speaker.
fn good_words(tape: Tape) -> List<Text> {
  decode(tape.bytes).lines().flat_map(row => {
    [_, _, speaker, _, text] = row.split('\t').list() else panic("it has five columns")
    text.words().filter(word => word != "�").map(word => "{speaker.trim_prefix(">> ")} {word}")
  })
}

test "rows of noise change none of the words around them" (seed: u64) {
  var rng = random.new(seed)
  for _ in 0..20 {
    var tape = Tape {}
    gaps = send_with_gaps(edit tape, edit rng)
    undamaged = good_words(tape)

    // Four such rows always fit within the eight.
    hits = rng.sample(gaps, rng.between(1, min(gaps.size, 4)))
    for at in hits { tape.flip(at, rng.below(8)) }
    expect good_words(tape) == undamaged
    expect decode(tape.bytes).count("�") == hits.size
  }
}

test "damage in other speakers' later copies changes none of a speech's results" (
  seed: u64,
  speech_only: Bool,
) {
  var rng = random.new(seed), tape = Tape {}, copies = List<Int>()
  titles = List.filled_by(rng.between(1, 2), number => distinct_line(number, rng.between(4, 32)))
  (rows, speech) = (rng.between(1, 2), List.filled_by(rng.between(2, 12), number => "w{number}"))
  for caption in 0..speech.size {
    tape.send(:load)
    for number, title in titles {
      tape.send(:speaker(u8(2 + number)))
      if caption > 0 { copies.push(tape.bytes.size + rng.below(title.size)) }
      tape.say(title)
    }

    for line in speech[..caption + 1].last_items(rows) {
      tape.send(:speaker(1))
      tape.say(line)
    }

    tape.send(:show)
    tape.wait(rng.below(200))
  }

  wanted = [speech.join(" "), speech.last_items(2).join(" "), speech[..2].join(" ")]
  undamaged = decode(tape.bytes, wanted: wanted, speech_only: speech_only)
  expect undamaged.contains("\tS1\texact\t{speech.join(" ")}\n")

  hits = rng.sample(copies, rng.between(1, copies.size))
  for at in hits { tape.flip(at, rng.below(8)) }
  expect decode(tape.bytes, wanted: wanted, speech_only: speech_only) == undamaged
  expect decode(tape.bytes, speech_only: speech_only).count("�") == hits.size
}

test "leaving out descriptions hides no damage" (seed: u64) {
  var rng = random.new(seed)
  stream = described_stream(edit rng)
  expect decode(stream, speech_only: true).count("�") == decode(stream).count("�")
}

test "every word of speech is kept, whatever is lost from the descriptions but a [" (seed: u64) {
  var rng = random.new(seed), tape = Tape {}, said = List<Text>()
  for _ in 0..30 {
    var line = "", hits = List<Int>()
    while line.size < 26 {
      if rng.below(2) == 0 {
        said.push("{said.size}")
        line.add("{said.size - 1} ")
      } else {
        hits.append(rng.sample([line.size + 1, line.size + 2, line.size + 3], rng.below(3)))
        line.add("[ah] ")
      }
    }

    tape.say_damaged(line, hits, edit rng)
    tape.send(:new_line)
  }

  left = words_of(tape, speech_only: true)
  expect left.words().filter(word => word.to_int() is not none).join(" ") == said.join(" ")
}

test "a broadcast with no descriptions is all speech" (seed: u64, damages_commands: Bool) {
  sent = Broadcast(seed, damages_commands)
  expect decode(sent.tape.bytes, speech_only: true) == sent.transcript()
}
