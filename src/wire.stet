// What the bytes and frames of a stream mean. FORMAT.md describes them in words.
must not panic

pub const frames_per_second = 30
pub const max_rows = 4

pub const padding: u8 = 0x80

// No character has this code, so it can stand for damage among the codes of a line.
pub const damage_mark: u8 = 0x7f

const repeat_bit: u8 = 0x10
const check_bit: u8 = 0x80

pub type Code = u8 where it < 0x80
pub type Rows = u8 where 1 <= it <= max_rows
pub type Speaker = u8 where 1 <= it <= 31
pub type EraseCount = u8 where 1 <= it <= 31

// Who is speaking. This is quicker to compare than an optional Speaker.
pub type Voice = u8 where it <= 31
pub const no_speaker: Voice = 0

pub type Command =
  | roll(Rows)
  | load
  | show
  | clear
  | new_line
  | speaker(Speaker)
  | erase(EraseCount)
  | revisit(Rows)

pub data Frame { first: u8, second: u8 }

pub type Role =
  | command(Command)
  | spare_copy  // The frame beside it carries out the command.
  | characters  // Each byte is padding, a character or damage.

pub inline fn code_of(byte: u8) -> Code { byte & 0x7f }

pub inline fn passes_check(byte: u8) -> Bool {
  claim result == (byte.count_ones() % 2 == 1)

  fours = byte ^ (byte >> 4)
  twos = fours ^ (fours >> 2)
  ((twos ^ (twos >> 1)) & 1) == 1
}

pub fn with_check_bit(code: Code) -> u8 {
  claim passes_check(result) and code_of(result) == code

  if passes_check(code) { code } else { code | check_bit }
}

fn Frame.is_repeat(self) -> Bool { (@first & repeat_bit) != 0 }

// Turns either copy of a command into the other.
pub fn Frame.twin(self) -> Frame { Frame { ..self, first: @first ^ repeat_bit ^ check_bit } }

pub fn Frame.repeats(self, before: Frame) -> Bool { @is_repeat() and before == @twin() }

// Returns the command that this frame is a whole copy of.
fn Frame.command(self) -> Command? {
  if code_of(@first) >= ' ' or code_of(@second) >= ' ' { return none }
  if not passes_check(@first) or not passes_check(@second) { return none }
  command_of(code_of(@first) & ~repeat_bit, code_of(@second))
}

pub const doubled_new_line: u32 = 0x0115_0105

claim doubled_command(doubled_new_line) == :new_line

pub spec fn code_in(word: u32, place: Int) -> u8 { u8.wrap(word >> (8 * place)) }

// Returns the command that two frames hold both copies of. Their first code is the lowest byte.
pub inline fn doubled_command(codes: u32) -> Command? {
  claim if result is not none {
    result == command_of(code_in(codes, 0), code_in(codes, 1))
      and 0 < code_in(codes, 0) < 16
      and 0 < code_in(codes, 1) < 32
      and code_in(codes, 2) == code_in(codes, 0) + 16
      and code_in(codes, 3) == code_in(codes, 1)
  }

  first_copy = codes & 0x1f0f
  if codes != first_copy * 0x1_0001 + (u32(repeat_bit) << 16) { return none }
  commands[first_copy >> 8][first_copy & 0xf]
}

// For each argument, what each operation means with it.
const commands = list_commands()

claim every argument in 0..32 {
  every operation in 0..16 {
    commands[argument][operation] == command_of(u8(operation), u8(argument))
  }
}

fn list_commands() -> [[Command?; 16]; 32] {
  var found: [[Command?; 16]; 32] = [[none; 16]; 32]
  for argument in 0..32 {
    for operation in 0..16 {
      found[argument][operation] = command_of(u8(operation), u8(argument))
    }
  }

  found
}

fn command_of(operation: u8, argument: u8) -> Command? {
  match operation {
    1 => :roll(try Rows.of(argument))
    2 if argument == 1 => :load
    3 if argument == 1 => :show
    4 if argument == 1 => :clear
    5 if argument == 1 => :new_line
    6 => :speaker(try Speaker.of(argument))
    7 => :erase(try EraseCount.of(argument))
    8 => :revisit(try Rows.of(argument))
    else => none
  }
}

// Returns the first of the two frames that carry the command.
pub fn Command.frame(self) -> Frame {
  claim result.command() == self and not result.is_repeat()
  claim result.twin().command() == self and result.twin().is_repeat()

  codes: (Code, Code) = match self {
    :roll(rows) => (1, rows)
    :load => (2, 1)
    :show => (3, 1)
    :clear => (4, 1)
    :new_line => (5, 1)
    :speaker(speaker) => (6, speaker)
    :erase(count) => (7, count)
    :revisit(row) => (8, row)
  }

  Frame { first: with_check_bit(codes.0), second: with_check_bit(codes.1) }
}

fn Frame.is_half_of(self, whole: Frame) -> Bool {
  (@first == whole.first and not passes_check(@second))
    or (@second == whole.second and not passes_check(@first))
}

// A frame's role depends only on its neighbors, so damage can't put later commands out of step.
pub fn role(before: Frame, frame: Frame, after: Frame) -> Role {
  if frame.command() is some(command) {
    return if frame.repeats(before) { :spare_copy } else { :command(command) }
  }

  follows_first_copy = before.command() is not none and not before.is_repeat()
  if follows_first_copy and frame.is_half_of(before.twin()) { return :spare_copy }

  precedes_repeat = after.command() is not none and after.is_repeat()
  if precedes_repeat and frame.is_half_of(after.twin()) { return :spare_copy }

  :characters
}

spec fn is_damaged(byte: u8) -> Bool { byte.count_ones() % 2 == 0 }
pub spec fn has_damage(frame: Frame) -> Bool { is_damaged(frame.first) or is_damaged(frame.second) }

pub proof fn a_flipped_bit_fails_the_check(code: Code, bit: u8) {
  require bit.is_power_of_two()

  claim not passes_check(with_check_bit(code) ^ bit)
}

// If either copy arrives whole, exactly one of the two frames acts, whatever is around them.
pub proof fn a_doubled_command_acts_once(
  command: Command,
  before: Frame,
  first: Frame,
  second: Frame,
  after: Frame,
) {
  require first == command.frame() or has_damage(first)
  require second == command.frame().twin() or has_damage(second)

  claim if not has_damage(first) {
    role(before, first, second) == :command(command)
      and role(first, second, after) is not :command(_)
  }

  claim if has_damage(first) and not has_damage(second) {
    role(before, first, second) is not :command(_)
      and role(first, second, after) == :command(command)
  }
}

spec fn could_be_text(byte: u8) -> Bool { is_damaged(byte) or byte == 0x80 or byte % 128 >= 0x20 }

// A frame of text never acts as a command or is skipped as a copy of one, however many of its
// bytes fail their checks.
pub proof fn damaged_text_is_never_skipped(before: Frame, frame: Frame, after: Frame) {
  require could_be_text(frame.first) and could_be_text(frame.second)

  claim role(before, frame, after) == :characters
}

spec fn is_command_code(byte: u8) -> Bool { not is_damaged(byte) and 0 < byte % 128 < 0x20 }

pub proof fn only_a_command_or_half_of_one_is_not_text(before: Frame, frame: Frame, after: Frame) {
  claim if role(before, frame, after) is :command(_) {
    is_command_code(frame.first) and is_command_code(frame.second)
  }

  claim if role(before, frame, after) is :spare_copy {
    (is_command_code(frame.first) and (is_command_code(frame.second) or is_damaged(frame.second)))
      or (is_damaged(frame.first) and is_command_code(frame.second))
  }
}

spec fn shares_a_byte(a: Frame, b: Frame) -> Bool { a.first == b.first or a.second == b.second }

// The frame is a whole copy of the command, or one byte of a copy beside the whole other copy.
pub spec fn belongs_to(command: Command, before: Frame, frame: Frame, after: Frame) -> Bool {
  (first, second) = (command.frame(), command.frame().twin())
  frame == first
    or frame == second
    or (before == first and shares_a_byte(frame, second))
    or (after == second and shares_a_byte(frame, first))
}

proof fn a_command_has_just_two_frames(frame: Frame) {
  claim if frame.command() is some(command) {
    if frame.is_repeat() {
      frame == command.frame().twin() and frame.twin() == command.frame()
    } else {
      frame == command.frame()
    }
  }
}

pub proof fn only_a_copy_of_a_command_is_not_typed(before: Frame, frame: Frame, after: Frame) {
  claim role(before, frame, after) == :characters
    or any command: Command { belongs_to(command, before, frame, after) }

  a_command_has_just_two_frames(before)
}

proof fn a_repeat_is_the_twin(first: Frame, second: Frame) {
  require not has_damage(first) and not has_damage(second) and first.first % 128 < 16
  require second.first % 128 == first.first % 128 + 16 and second.second % 128 == first.second % 128

  claim first == second.twin() by bits
  claim second.is_repeat() and not first.is_repeat() by bits
  claim (code_of(first.first) & ~repeat_bit) == first.first % 128 by bits
  claim (code_of(second.first) & ~repeat_bit) == first.first % 128 by bits
}

// The decoder's shortcut reads two frames just as `role` would, whatever is around them.
pub proof fn a_whole_pair_needs_no_neighbors(
  codes: u32,
  before: Frame,
  first: Frame,
  second: Frame,
  after: Frame,
) {
  require not has_damage(first) and not has_damage(second)
  require code_in(codes, 0) == first.first % 128 and code_in(codes, 1) == first.second % 128
  require code_in(codes, 2) == second.first % 128 and code_in(codes, 3) == second.second % 128

  claim if doubled_command(codes) is some(command) {
    role(before, first, second) == :command(command) and role(first, second, after) == :spare_copy
  } by {
    a_repeat_is_the_twin(first, second)
  }
}
