// Builds streams for tests.
import ./wire { Command, with_check_bit }

pub data Tape { bytes: List<u8> = [] }

pub fn Tape.wait(edit self, frames: Int) { @bytes.grow_by(2 * frames, wire.padding) }

pub fn Tape.say(edit self, text: Str) {
  for code in text.bytes { @bytes.push(with_check_bit(code)) }
  if text.size % 2 == 1 { @bytes.push(wire.padding) }
}

pub fn Tape.send(edit self, command: Command) {
  for frame in [command.frame(), command.frame().twin()] {
    @bytes.extend([frame.first, frame.second])
  }
}

pub fn Tape.flip(edit self, at: Int, bit: Int) { @bytes[at] ^= u8(1) << bit }
