// The vector code. It drops the padding from a batch of frames, and then sorts what's left into
// text, commands and failed checks.
import arrays
import masks
import cpu/simd512
import ./wire { code_of, damage_mark, padding, passes_check }

// A mask has a bit for each byte of a block.
pub const block_size = 64

// A batch and all that's made from it fit in the first-level cache.
pub const batch_size = 4096

// One shuffle drops the padding from a group of bytes.
const group_size = 8
const group_count = batch_size / group_size

type Group = u16 where it < group_count
type GroupCount = Int where 0 <= it <= group_count

pub type Sieve {
  // How many bytes weren't padding. The arrays describe those, in order.
  pub readonly count: Size = 0,
  // Each byte's character, or a damage mark if it isn't one.
  pub readonly codes: [u8; batch_size] = [0; batch_size],
  // Where each byte was in the batch.
  pub readonly offsets: [u16; batch_size] = [0; batch_size],
  // A bit for each byte that passed its check and is half of a command.
  command_masks: [u64; batch_size / block_size] = [0; batch_size / block_size],
  // A bit for each byte of the batch that isn't padding.
  group_masks: [u8; group_count] = [0; group_count],
  // The groups that aren't all padding.
  busy_groups: [Group; group_count] = [0; group_count],
}

pub fn Sieve.new() -> Sieve { Sieve {} }

pub simd fn Sieve.sift(edit self, batch: [u8]) {
  require batch.size == batch_size

  simd512.enable()
  @find_padding(batch)
  busy_count = @list_busy_groups()
  @drop_padding(batch, busy_count)
  end = @count.round_up(block_size)
  @codes[@count..end].fill(padding)
  classify(edit @codes[..end], edit @command_masks)
}

// Returns the first index, from this one on, that holds half of a command.
pub fn Sieve.next_command_byte(self, from: Size) -> Size? {
  var at = from
  while at < @count {
    ahead = @command_masks[at / block_size] >> (at % block_size)
    if ahead != 0 { return at + masks.first_set_bit(ahead) }
    at = at.round_down(block_size) + block_size
  }

  none
}

// For each mask of eight lanes, the lanes whose bits are set, in order.
const set_lanes = list_set_lanes()
const wide_set_lanes = arrays.map(set_lanes, lanes => arrays.map(lanes, lane => u16(lane)))

fn list_set_lanes() -> [[u8; 8]; 256] {
  var lanes = [[u8(0); 8]; 256]
  for mask in 0..256 {
    var rest = u64(mask)
    for place in 0..rest.count_ones() {
      lanes[mask][place] = u8(masks.first_set_bit(rest))
      rest = masks.clear_first_set_bit(rest)
    }
  }

  lanes
}

inline fn Sieve.find_padding(edit self, batch: [u8]) {
  for block in 0..batch_size / block_size {
    wanted = masks.bitmask_x64(lane => batch[block * block_size + lane] != padding)
    @group_masks.store_le64(8 * block, wanted)
  }
}

// Returns how many there are. Words come too irregularly for a branch to predict, so this and
// the next step always store eight items, and the next store covers those that weren't wanted.
inline fn Sieve.list_busy_groups(edit self) -> GroupCount {
  var count: Size = 0
  for block in 0..group_count / block_size {
    invariant count <= block * block_size

    busy = masks.bitmask_x64(lane => @group_masks[block * block_size + lane] != 0)
    for part in 0..8 {
      invariant count <= block * block_size + 8 * part

      (first, mask) = (u16(block * block_size + 8 * part), u8.wrap(busy >> (8 * part)))
      for k in 0..8 {
        @busy_groups[count + k] = first + wide_set_lanes[mask][k] % 8
      }

      count += mask.count_ones()
    }
  }

  count
}

inline fn Sieve.drop_padding(edit self, batch: [u8], busy_count: GroupCount) {
  var count: Size = 0
  for index in 0..busy_count {
    invariant count <= index * group_size

    group = Int(@busy_groups[index])
    (at, mask) = (group * group_size, @group_masks[group])
    var bytes = [u8(0); 8], packed = [u8(0); 8]
    for k in 0..8 { bytes[k] = batch[at + k] }
    for k in 0..8 { packed[k] = bytes[set_lanes[mask][k] % 8] }
    for k in 0..8 { @codes[count + k] = packed[k] }
    for k in 0..8 { @offsets[count + k] = u16(at) | wide_set_lanes[mask][k] }
    count += mask.count_ones()
  }

  @count = count
}

inline fn character_or_mark(byte: u8) -> u8 {
  // A byte that fails its check is always marked, and a good character never is.
  claim if byte.count_ones() % 2 == 1 and 0x20 <= byte % 128 <= 0x7e {
    result == byte % 128 and result != damage_mark
  } else {
    result == damage_mark
  }

  if passes_check(byte) & (code_of(byte) >= ' ') { code_of(byte) } else { damage_mark }
}

// Replaces each byte by its code, after noting which were halves of commands.
simd fn classify(edit bytes: [u8], edit command_masks: [u64]) {
  for index in 0..bytes.size / block_size {
    edit block = bytes[index * block_size..(index + 1) * block_size]
    failed = masks.bitmask_x64(lane => not passes_check(block[lane]))
    control = masks.bitmask_x64(lane => (code_of(block[lane]) != 0) & (code_of(block[lane]) < ' '))
    command_masks[index] = control & ~failed
    for lane in 0..block_size { block[lane] = character_or_mark(block[lane]) }
  }
}
