// The vector code. It drops the padding from a batch of frames, and then sorts what's left into
// text, commands and failed checks.
import masks
import ./wire { code_of, damage_mark, padding, passes_check }

// A mask has a bit for each byte of a block.
pub const block_size = 64

// A batch and all that's made from it fit in the first-level cache.
pub const batch_size = 4096

pub type Sieve {
  // How many bytes weren't padding. The arrays describe those, in order.
  pub readonly count: Size = 0,
  // Each byte's character, or a damage mark if it isn't one.
  pub readonly codes: [u8; batch_size + block_size] = [0; batch_size + block_size],
  // Where each byte was in the batch.
  pub readonly offsets: [u16; batch_size + block_size] = [0; batch_size + block_size],
  // A bit for each byte that passed its check and is half of a command.
  pub readonly command_masks: [u64; batch_size / block_size] = [0; batch_size / block_size],
}

pub fn Sieve.new() -> Sieve { Sieve {} }

pub fn Sieve.sift(edit self, batch: [u8]) {
  @count = drop_padding(batch, edit @codes, edit @offsets)
  end = @count.round_up(block_size)
  @codes[@count..end].fill(padding)
  classify(edit @codes[..end], edit @command_masks)
}

simd fn drop_padding(batch: [u8], edit kept: [u8], edit offsets: [u16]) -> Size {
  require batch.size <= batch_size and batch.size % block_size == 0

  var count: Size = 0
  for start in 0..batch.size by block_size {
    block = batch[start..start + block_size]
    var wanted = masks.bitmask_x64(lane => block[lane] != padding)
    while wanted != 0 {
      lane = masks.first_set_bit(wanted)
      kept[count] = block[lane]
      offsets[count] = u16(start + lane)
      count += 1
      wanted = masks.clear_first_set_bit(wanted)
    }
  }

  count
}

inline fn character_or_mark(byte: u8) -> u8 {
  // A byte that fails its check is always marked, and a good character never is.
  claim if byte.count_ones() % 2 == 1 and 0x20 <= byte % 128 <= 0x7e {
    result == byte % 128 and result != damage_mark
  } else {
    result == damage_mark
  }

  if passes_check(byte) & (code_of(byte) >= ' ') { code_of(byte) } else { damage_mark }
}

// Replaces each byte by its code, after noting which were halves of commands.
simd fn classify(edit bytes: [u8], edit command_masks: [u64]) {
  for index in 0..bytes.size / block_size {
    edit block = bytes[index * block_size..(index + 1) * block_size]
    failed = masks.bitmask_x64(lane => not passes_check(block[lane]))
    control = masks.bitmask_x64(lane => (code_of(block[lane]) != 0) & (code_of(block[lane]) < ' '))
    command_masks[index] = control & ~failed
    for lane in 0..block_size { block[lane] = character_or_mark(block[lane]) }
  }
}
