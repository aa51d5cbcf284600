part of decoder

// A batch of the stream that has been sifted.
spec data Batch { sieve: Sieve, stream: List<u8>, start: Size }

// Where one of the sieve's bytes is in the stream. After the last, it's the end of the batch.
spec fn Batch.place(self, index: Int) -> Int {
  if index < 0 { return @start - 1 }
  @start + if index < @sieve.count { Int(@sieve.offsets[index]) } else { batch_size }
}

spec fn Batch.byte(self, index: Int) -> u8 { byte_at(@stream, @place(index)) }
spec fn Batch.role(self, index: Int) -> Role { role_at(@stream, @place(index)) }

spec fn Batch.is_next_byte(self, index: Int) -> Bool {
  opaque

  @place(index - 1) < @place(index) <= @start + batch_size
    and every at in @place(index - 1) + 1..@place(index) { byte_at(@stream, at) == padding }
}

// A code is the byte's own, unless the byte belongs to no command and has been marked.
spec fn Batch.has_right_code(self, index: Int) -> Bool {
  require 0 <= index < @sieve.count

  (code, sent) = (@sieve.codes[index], checked_code(@byte(index)))
  @byte(index) != padding
    and (code == sent or (code == damage_mark and sent < ' ' and @role(index) is :characters))
}

spec fn Batch.is_sifted(self) -> Bool {
  opaque

  @start % 2 == 0
    and @sieve.codes[@sieve.count] == 0
    and (every index in 0..@sieve.count + 1 { @is_next_byte(index) })
    and every index in 0..@sieve.count { @has_right_code(index) }
}

// The viewer has seen all that comes before this byte, which isn't in the middle of a command.
spec fn Batch.is_read_to(self, index: Int, viewer: Viewer) -> Bool {
  0 <= index <= @sieve.count
    and viewer == watch(@stream, @place(index))
    and (@place(index) % 2 == 0 or @role(index) is :characters)
}

spec fn is_window_of(window: [u8], stream: [u8], start: Int) -> Bool {
  window.size == window_size
    and start % 2 == 0
    and every k in 0..window_size { window[k] == byte_at(stream, start - frame_size + k) }
}

proof fn padding_changes_nothing(stream: [u8], from: Int, to: Int) {
  require 0 <= from <= to, every at in from..to { byte_at(stream, at) == padding }
  decreases to - from
  claim watch(stream, to) == watch(stream, from)

  if from < to { padding_changes_nothing(stream, from, to - 1) }
}

// What a byte does depends on nothing after the next frame.
proof fn later_bytes_change_nothing(a: [u8], b: [u8], end: Int) {
  require end <= 0 or every at in 0..end + 3 { byte_at(a, at) == byte_at(b, at) }
  decreases end
  claim watch(a, end) == watch(b, end)

  if end > 0 { later_bytes_change_nothing(a, b, end - 1) }
}

proof fn ranks_give_the_next_byte(batch: Batch, window: [u8], index: Int) {
  require is_window_of(window, batch.stream, batch.start), batch.sieve.lists(window[frame_size..])
  require 0 <= index <= batch.sieve.count
  claim batch.is_next_byte(index)
}

proof fn a_batch_is_sifted(batch: Batch, window: [u8]) {
  require is_window_of(window, batch.stream, batch.start), batch.sieve.lists(window[frame_size..])
  require batch.sieve.codes[batch.sieve.count] == 0
  require every index in 0..batch.sieve.count {
    batch.sieve.codes[index] == checked_code(window[frame_size..][batch.sieve.offsets[index]])
  }

  claim batch.is_sifted()

  prove every index in 0..batch.sieve.count + 1 { batch.is_next_byte(index) } by {
    ranks_give_the_next_byte(batch, window, index)
  }
}

proof fn what_is_sifted(batch: Batch, index: Int) {
  require batch.is_sifted(), 0 <= index <= batch.sieve.count
  claim batch.start % 2 == 0 and batch.sieve.codes[batch.sieve.count] == 0
  claim index == batch.sieve.count or batch.has_right_code(index)
  claim batch.place(index - 1) < batch.place(index) <= batch.start + batch_size
  claim every at in batch.place(index - 1) + 1..batch.place(index) {
    byte_at(batch.stream, at) == padding
  }

  prove batch.is_next_byte(index)
}

proof fn what_a_command_is_made_of(stream: [u8], at: Int) {
  require at >= 0, role_at(stream, at) is not :characters

  spec frame = frame_in(stream, at / 2)
  claim frame.first != padding and frame.second != padding
  claim checked_code(frame.first) < ' ' or checked_code(frame.second) < ' '
  claim checked_code(frame.first) < ' '
    or (checked_code(frame.first) == damage_mark and role_at(stream, at) is :spare_copy)

  wire.only_a_command_or_half_of_one_is_not_text(
    frame_in(stream, at / 2 - 1),
    frame,
    frame_in(stream, at / 2 + 1),
  )
}

// The padding that the sieve dropped before this byte is passed over.
proof fn the_next_byte_is_reached(batch: Batch, index: Int) {
  require batch.is_sifted(), 0 <= index <= batch.sieve.count

  spec from = batch.place(index - 1) + 1

  require from % 2 == 0 or role_at(batch.stream, from) is :characters

  claim batch.is_read_to(index, watch(batch.stream, from))

  what_is_sifted(batch, index)
  padding_changes_nothing(batch.stream, from, batch.place(index))
  if batch.place(index) > from and batch.role(index) is not :characters {
    what_a_command_is_made_of(batch.stream, batch.place(index))
  }
}

proof fn the_sieve_has_both_halves(batch: Batch, at: Int) {
  require batch.is_sifted(), 0 <= at < batch.sieve.count
  require batch.place(at) % 2 == 0, batch.role(at) is not :characters
  claim at + 1 < batch.sieve.count and batch.place(at + 1) == batch.place(at) + 1

  what_a_command_is_made_of(batch.stream, batch.place(at))
  what_is_sifted(batch, at + 1)
}

proof fn a_frame_is_read(batch: Batch, at: Int, viewer: Viewer) {
  require batch.is_sifted(), batch.is_read_to(at, viewer), at < batch.sieve.count
  require batch.role(at) is not :characters
  claim batch.is_read_to(
    at + 2,
    if batch.role(at) is :command(command) {
      viewer.obey(command, batch.place(at) / 2)
    } else {
      viewer
    },
  )

  spec place = batch.place(at)
  the_sieve_has_both_halves(batch, at)
  the_next_byte_is_reached(batch, at + 2)
  prove watch(batch.stream, place + 2) == watch(batch.stream, place + 1)
}

// This is what `read_command` tests.
proof fn a_doubled_command_is_read(batch: Batch, at: Int, viewer: Viewer, command: Command) {
  require batch.is_sifted(), batch.is_read_to(at, viewer), at < batch.sieve.count
  require wire.doubled_command(batch.sieve.codes.load_le32(at)) == command
  require batch.sieve.offsets[at] % 2 == 0,
    batch.sieve.offsets[at + 3] == batch.sieve.offsets[at] + 3
  claim batch.is_read_to(at + 4, viewer.obey(command, batch.place(at) / 2))

  spec (codes, stream, place) = (batch.sieve.codes, batch.stream, batch.place(at))
  spec word = codes.load_le32(at)
  prove every k in 0..4 { wire.code_in(word, k) == codes[at + k] }

  what_is_sifted(batch, at + 1)
  what_is_sifted(batch, at + 2)
  what_is_sifted(batch, at + 3)
  spec number = place / 2
  wire.a_whole_pair_needs_no_neighbors(
    word,
    frame_in(stream, number - 1),
    frame_in(stream, number),
    frame_in(stream, number + 1),
    frame_in(stream, number + 2),
  )
  prove batch.role(at) == :command(command) and batch.role(at + 2) == :spare_copy
  a_frame_is_read(batch, at, viewer)
}

// The code isn't half of a command, or a failed check that stands for the other half.
spec fn Batch.is_text(self, index: Int) -> Bool {
  0 <= index < @sieve.count
    and @sieve.codes[index] >= ' '
    and (@sieve.codes[index] != damage_mark
      or @role(index) is not :spare_copy
      or (index + 1 < @sieve.count and @sieve.codes[index + 1] >= ' '))
}

proof fn a_code_is_read(batch: Batch, at: Int, viewer: Viewer) {
  require batch.is_sifted(), batch.is_read_to(at, viewer), batch.is_text(at)
  claim batch.is_read_to(at + 1, viewer.put(batch.sieve.codes[at], batch.place(at) / 2))

  spec place = batch.place(at)
  what_is_sifted(batch, at)
  if batch.role(at) is not :characters {
    what_a_command_is_made_of(batch.stream, place)
    what_is_sifted(batch, at + 1)
  }

  prove event_at(batch.stream, place) == :typed(batch.sieve.codes[at])
  the_next_byte_is_reached(batch, at + 1)
}

proof fn a_run_is_read(batch: Batch, at: Int, viewer: Viewer, run: Run, count: Int) {
  require batch.is_sifted(), batch.is_read_to(at, viewer), 0 <= count <= run.codes.size
  require every k in 0..count {
    batch.is_text(at + k)
      and run.codes[k] == batch.sieve.codes[at + k]
      and run.frame_at(k) == batch.place(at + k) / 2
  }

  decreases count
  claim batch.is_read_to(at + count, run.typed_into(viewer, count))

  if count > 0 {
    a_run_is_read(batch, at, viewer, run, count - 1)
    a_code_is_read(batch, at + count - 1, run.typed_into(viewer, count - 1))
  }
}

proof fn a_stray_can_be_marked(batch: Batch, marked: Batch, at: Int) {
  require batch.is_sifted(), 0 <= at < batch.sieve.count
  require batch.sieve.codes[at] < ' ', batch.role(at) is :characters
  require marked.stream == batch.stream, marked.start == batch.start
  require marked.sieve.count == batch.sieve.count, marked.sieve.offsets == batch.sieve.offsets
  require marked.sieve.codes == batch.sieve.codes.with_item_at(at, damage_mark)
  claim marked.is_sifted()
}
