// What each byte of a stream does, and the transcript that comes of them all.
import ../wire { Command, Frame, Role, damage_mark, padding }
import ./descriptions { reported }
import ./lines { ModelLine }
import ./page { Page, Passage }
import ./viewer { Viewer }

pub spec type Event = nothing | typed(u8) | obeyed(Command)

// There's padding before the stream and after it.
pub spec fn byte_at(stream: [u8], at: Int) -> u8 { stream.get(at) else padding }

pub spec fn frame_in(stream: [u8], number: Int) -> Frame {
  Frame { first: byte_at(stream, 2 * number), second: byte_at(stream, 2 * number + 1) }
}

// The role of the frame that this byte is in.
pub spec fn role_at(stream: [u8], at: Int) -> Role {
  number = at / 2
  wire.role(frame_in(stream, number - 1), frame_in(stream, number), frame_in(stream, number + 1))
}

pub spec fn is_good_character(byte: u8) -> Bool {
  byte.count_ones() % 2 == 1 and 0x20 <= byte % 128 <= 0x7e
}

pub spec fn character_or_mark(byte: u8) -> u8 {
  if is_good_character(byte) { byte % 128 } else { damage_mark }
}

pub spec fn event_at(stream: [u8], at: Int) -> Event {
  byte = byte_at(stream, at)
  if byte == padding { return :nothing }
  match role_at(stream, at) {
    :command(command) => if at % 2 == 0 { :obeyed(command) } else { :nothing }
    :spare_copy => :nothing
    :characters => :typed(character_or_mark(byte))
  }
}

// What viewers have seen once the bytes before `end` have arrived.
pub spec fn watch(stream: [u8], end: Int) -> Viewer {
  decreases end

  if end <= 0 { return Viewer {} }
  (viewer, frame) = (watch(stream, end - 1), (end - 1) / 2)
  match event_at(stream, end - 1) {
    :nothing => viewer
    :typed(code) => viewer.put(code, frame)
    :obeyed(command) => viewer.obey(command, frame)
  }
}

// The missing half of a last frame is read as a byte that fails its check.
pub spec fn in_whole_frames(stream: [u8]) -> [u8] {
  if stream.size % 2 == 0 { stream } else { stream + [0] }
}

pub spec fn watch_all(stream: [u8]) -> Viewer {
  whole = in_whole_frames(stream)
  watch(whole, whole.size).finish(max(whole.size / 2 - 1, 0))
}

pub spec fn lines_of(stream: [u8], is_speech_only: Bool) -> [ModelLine] {
  reported(watch_all(stream).lines, is_speech_only)
}

pub spec fn transcript_of(stream: [u8], is_speech_only: Bool) -> [Passage] {
  Page {}.add_all(lines_of(stream, is_speech_only)).passages()
}
