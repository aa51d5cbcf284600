// A doubled command acts once. wire.stet has the claims on single frames.
part of rules

// Rule 3. If one copy of a command is whole, and the other is whole or fails a check, the command
// is obeyed once in these four bytes, at the first whole copy, and no other command is.
pub proof fn a_doubled_command_is_obeyed_once(stream: [u8], number: Int, command: Command) {
  spec (first, second) = (frame_in(stream, number), frame_in(stream, number + 1))

  require number >= 0
  require (first == command.frame()
      and (second == command.frame().twin() or wire.has_damage(second)))
    or (wire.has_damage(first) and second == command.frame().twin())

  spec place = 2 * number + if first == command.frame() { 0 } else { 2 }
  claim event_at(stream, place) == :obeyed(command)
  claim every at in 2 * number..2 * number + 4 {
    at == place or event_at(stream, at) is not :obeyed(_)
  }

  wire.a_doubled_command_acts_once(
    command,
    frame_in(stream, number - 1),
    first,
    second,
    frame_in(stream, number + 2),
  )
}
