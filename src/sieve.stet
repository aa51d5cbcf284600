// Drops the padding from a batch of frames, and then sorts what's left into text, commands and
// failed checks.
part proofs/sieve

must only panic explicitly

import masks
import ./line { columns }
import ./run { Run }
import ./transcript { longest_pause }
import ./wire { code_of, damage_mark, padding }

// A mask has a bit for each byte of a block.
pub const block_size = 64

// A batch and all that's made from it fit in the first-level cache.
pub const batch_size = 4096

// The last group is loaded as a whole vector, which takes this much from after the batch.
pub const margin = 8

// Whole vectors are read from just past the last byte that's kept.
const capacity = batch_size + 2 * block_size

// Bytes that are further apart may have a pause between them that opens a line.
const longest_gap = 2 * longest_pause

// One shuffle drops the padding from a group of bytes.
const group_size = 8
const group_count = batch_size / group_size

pub type Count = Int where 0 <= it <= batch_size
pub type Offset = u16 where it < batch_size
type Group = u16 where it < group_count
type WideLane = u16 where it < group_size
type GroupCount = Int where 0 <= it <= group_count

pub type Sieve {
  // How many bytes weren't padding. The arrays describe those, in order.
  pub readonly count: Count = 0,
  // Each byte's code, or a damage mark if it failed its check. A zero follows the last.
  pub readonly codes: [u8; capacity] = [0; capacity],
  // Where each byte was in the batch.
  pub readonly offsets: [Offset; capacity] = [0; capacity],
  // A bit for each code that isn't text, or that follows a long gap.
  stops: [u8; capacity / 8] = [0; capacity / 8],
  // A bit for each byte of the batch that isn't padding.
  group_masks: [u8; group_count] = [0; group_count],
  // The groups that aren't all padding.
  busy_groups: [Group; group_count] = [0; group_count],
}

pub fn Sieve.new() -> Sieve { Sieve {} }

// It has the offset of every byte that isn't padding, in order, and of no other.
pub spec fn Sieve.lists(self, batch: [u8]) -> Bool {
  @count == rank(batch, padding, batch_size)
    and every index in 0..@count { has_rank(batch, padding, @offsets[index], index) }
}

pub spec fn checked_code(byte: u8) -> u8 {
  if byte.count_ones() % 2 == 1 { byte % 128 } else { damage_mark }
}

// Whether this code can't be in the same run as the one before it.
pub spec fn Sieve.is_stop(self, index: Int) -> Bool {
  require 0 < index < capacity

  @codes[index] < ' ' or @offsets[index] > @offsets[index - 1] + longest_gap
}

pub spec fn Sieve.has_right_stops(self) -> Bool {
  @codes[@count] == 0 and every index in 1..@count + 1 { bit_in(@stops, index) == @is_stop(index) }
}

pub simd fn Sieve.sift(edit self, batch: [u8]) {
  require batch.size == batch_size + margin
  claim @lists(batch) and @has_right_stops()
  claim every index in 0..@count { @codes[index] == checked_code(batch[@offsets[index]]) }

  @find_padding(batch)
  busy_count = @list_busy_groups()
  @drop_padding(batch, busy_count)
  @classify()
}

// For each mask of eight lanes, the lanes whose bits are set, in order.
const set_lanes = list_set_lanes()
const wide_set_lanes = widen_set_lanes()

fn list_set_lanes() -> [[u8; 16]; 256] {
  var lanes = [[u8(0); 16]; 256]
  for mask in 0..256 {
    var rest = u64(mask)
    for place in 0..rest.count_ones() {
      lanes[mask][place] = u8(masks.first_set_bit(rest))
      rest = masks.clear_first_set_bit(rest)
    }
  }

  lanes
}

fn widen_set_lanes() -> [[WideLane; 8]; 256] {
  var wide: [[WideLane; 8]; 256] = [[0; 8]; 256]
  for mask in 0..256 {
    for k in 0..8 { wide[mask][k] = set_lanes[mask][k] }
  }

  wide
}

inline fn Sieve.find_padding(edit self, batch: [u8]) {
  proved require batch.size == batch_size + margin
  claim are_masks_of(@group_masks, batch, group_count)

  for block in 0..batch_size / block_size {
    wanted = masks.bitmask_x64(lane => batch[block * block_size + lane] != padding)
    @group_masks.store_le64(8 * block, wanted)
  }
}

// Returns how many there are. Words come too irregularly for a branch to predict, so this and
// the next step always store eight items, and the next store covers those that weren't wanted.
inline fn Sieve.list_busy_groups(edit self) -> GroupCount {
  claim result == rank(@group_masks, 0, group_count)
  claim every index in 0..result { has_rank(@group_masks, 0, @busy_groups[index], index) }

  var count: Size = 0
  for block in 0..group_count / block_size {
    invariant count <= block * block_size  // These show that the stores need no guards.
    invariant count == rank(@group_masks, 0, block * block_size)

    busy = masks.bitmask_x64(lane => @group_masks[block * block_size + lane] != 0)
    for part in 0..8 {
      invariant count <= block * block_size + 8 * part  // So eight more fit.
      invariant count == rank(@group_masks, 0, block * block_size + 8 * part)

      (first, mask) = (u16(block * block_size + 8 * part), u8.wrap(busy >> (8 * part)))
      proof a_mask_gives_ranks(mask, @group_masks, 0, first)
      for k in 0..8 { @busy_groups[count + k] = first + wide_set_lanes[mask][k] }

      count += mask.count_ones()
    }
  }

  count
}

inline fn Sieve.drop_padding(edit self, batch: [u8], busy_count: GroupCount) {
  proved require batch.size == batch_size + margin, are_masks_of(@group_masks, batch, group_count)
  proved require busy_count == rank(@group_masks, 0, group_count)
  proved require every index in 0..busy_count {
    has_rank(@group_masks, 0, @busy_groups[index], index)
  }

  claim @lists(batch) and every index in 0..@count { @codes[index] == batch[@offsets[index]] }

  var count: Size = 0
  spec var done = 0  // Every group before this one has been packed.
  for index in 0..busy_count {
    invariant count <= index * group_size  // So eight more fit, with no guard.
    invariant 0 <= done <= group_count and rank(@group_masks, 0, done) == index
    invariant count == rank(batch, padding, 8 * done)

    // What's packed so far is each of those groups' bytes that isn't padding, in order.
    invariant every k in 0..count {
      has_rank(batch, padding, @offsets[k], k) and @codes[k] == batch[@offsets[k]]
    }

    group = Int(@busy_groups[index])
    (at, mask) = (group * group_size, @group_masks[group])
    proof if group < done { rank_rises(@group_masks, 0, group, done) }
    proof idle_groups_add_nothing(@group_masks, batch, done, group)
    proof a_mask_gives_ranks(mask, batch, padding, at)
    spec done = group + 1

    var bytes = [u8(0); 16], packed = [u8(0); 16]
    for k in 0..16 { bytes[k] = batch[at + k] }
    for k in 0..16 { packed[k] = bytes[set_lanes[mask][k] % 16] }
    for k in 0..8 { @codes[count + k] = packed[k] }
    for k in 0..8 { @offsets[count + k] = u16(at) + wide_set_lanes[mask][k] }
    count += mask.count_ones()
  }

  proof idle_groups_add_nothing(@group_masks, batch, done, group_count)
  @count = count
}

// For each four bits, a damage mark if an even number of them are set.
const mark_if_even: [u8; 16] = [
  0x7f, 0, 0, 0x7f, 0, 0x7f, 0x7f, 0, 0, 0x7f, 0x7f, 0, 0x7f, 0, 0, 0x7f,
]

inline fn code_or_mark(byte: u8) -> u8 {
  // A byte that fails its check is always marked, and a good character never is.
  claim result == if byte.count_ones() % 2 == 1 { byte % 128 } else { damage_mark }
  claim if byte.count_ones() % 2 == 1 and byte % 128 <= 0x7e { result != damage_mark }

  // A mark has all of a code's bits set, so it covers any character.
  code_of(byte) | mark_if_even[(byte ^ (byte >> 4)) % 16]
}

inline fn Sieve.is_gap_after(self, index: Int) -> Bool {
  @offsets[index + 1] > @offsets[index] + longest_gap
}

// Replaces each byte by its code, and notes where runs of text have to stop.
inline fn Sieve.classify(edit self) {
  claim @has_right_stops()
  claim every index in 0..@count { @codes[index] == checked_code((old @codes)[index]) }

  count = @count
  @codes[count] = padding
  spec bytes = @codes
  var earlier_pauses: u64 = 0
  for block in 0..count / block_size + 1 {
    invariant every index in 0..block * block_size { @codes[index] == checked_code(bytes[index]) }
    invariant every index in block * block_size..capacity { @codes[index] == bytes[index] }
    invariant every index in 1..block * block_size { bit_in(@stops, index) == @is_stop(index) }
    invariant if block > 0 {
      has_bit(earlier_pauses, 63) == @is_gap_after(block * block_size - 1)
    }

    start = block * block_size
    for lane in 0..block_size { @codes[start + lane] = code_or_mark(@codes[start + lane]) }
    commands = masks.bitmask_x64(lane => @codes[start + lane] < ' ')
    pauses = masks.bitmask_x64(lane => @is_gap_after(start + lane))
    stops = commands | (pauses <<% 1) | (earlier_pauses >> 63)

    @stops.store_le64(8 * block, stops)
    proof a_word_has_its_bits(@stops, 8 * block, stops)
    earlier_pauses = pauses
  }
}

// Returns the text from here to the next command or long pause, up to a row of it.
pub inline fn Sieve.run_at(self, index: Count, batch_start: Size) -> Run {
  proved require @has_right_stops() and index < @count
  claim result.codes == @codes[index..index + columns] and result.batch_start == batch_start
  claim result.offsets == @offsets[index..index + columns]
  claim index + result.size <= @count
  claim every later in index + 1..index + result.size { not @is_stop(later) }
  claim result.size == columns or @is_stop(index + result.size)

  end = index + columns
  word = @stops.load_le64(index / 8)
  stops = word >> (index % 8) >> 1
  proof a_word_has_its_bits(@stops, index / 8, word)
  prove every later in index + 1..end + 1 {
    bit_in(@stops, later) == has_bit(stops, later - index - 1)
  }

  size = min(1 + masks.first_set_bit(stops), columns)
  Run { size, codes: @codes[index..end], offsets: @offsets[index..end], batch_start }
}

// Marks a byte that looked like half of a command, but belongs to none.
pub fn Sieve.mark(edit self, index: Count) {
  proved require @has_right_stops() and index < @count
  claim @has_right_stops() and @codes == (old @codes).with_item_at(index, damage_mark)

  @codes[index] = damage_mark
  if index > 0 and not @is_gap_after(index - 1) { @stops[index / 8] &= ~(u8(1) << (index % 8)) }
}
