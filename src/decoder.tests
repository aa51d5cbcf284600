import ./tape { Tape }

fn decode(stream: [u8], piece_size: Int = 1 << 16) -> Text {
  var decoder = Decoder(none)
  for piece in stream.chunks(piece_size) { decoder.add(piece) }
  decoder.finish()
  decoder.output().utf8() else panic("a transcript is UTF-8")
}

// Its erase fills bytes 4 to 7 after the silence.
fn corrected_word(silence: Int) -> Tape {
  var tape = Tape {}
  tape.wait(silence)
  tape.say("raid")
  tape.send(:erase(1))
  tape.say("n")
  tape
}

test "silence has no transcript" {
  expect decode(List.filled(each(0, 2, 10_000), padding)) == ""
}

test "a doubled erase removes one character, and two of them remove two" {
  var tape = corrected_word(30)
  expect decode(tape.bytes) == "00:00:01\t30-34\t-\tok\train\n"
  tape.send(:erase(1))
  tape.send(:erase(1))
  expect decode(tape.bytes) == "00:00:01\t30-37\t-\tok\tra\n"
}

test "a command with a flipped bit acts once, even across the edge of a block or a batch" {
  silence = each(block_size, batch_size, 2 * batch_size) / 2 - each(0..7)
  for byte in 4..8 {
    for bit in 0..8 {
      var tape = corrected_word(silence)
      tape.flip(2 * silence + byte, bit)
      expect decode(tape.bytes).ends_with("\t{silence}-{silence + 4}\t-\tok\train\n")
    }
  }
}

test "a command that's lost in both copies is marked" {
  var tape = corrected_word(0)
  tape.flip(4, 0)
  tape.flip(7, 0)
  expect decode(tape.bytes) == "00:00:00\t0-4\t-\tdamaged\traid����n\n"
}

test "every character is marked, whichever bit flips" {
  for code in 0x20..0x7f {
    for bit in 0..8 {
      var tape = Tape {}
      tape.say("<{Char(u8(code))}>")
      tape.flip(1, bit)
      expect decode(tape.bytes) == "00:00:00\t0-1\t-\tdamaged\t<�>\n"
    }
  }
}

test "half a frame at the end is marked" {
  silence = each(0, batch_size / 2 - 1, batch_size / 2, batch_size / 2 + 1)
  stream = List.filled(2 * silence, padding) + [u8('a')]
  expect decode(stream, each(1, 5000)).ends_with("\t{silence}-{silence}\t-\tdamaged\ta�\n")
}
