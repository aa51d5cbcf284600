import random

fn expect_sifted(edit sieve: Sieve, batch: [u8]) {
  sieve.sift(batch + List.filled(batch_size + margin - batch.size, padding))
  var index = 0
  for offset, byte in batch {
    if byte == 0x80 { continue }
    (is_good, code) = (byte.count_ones() % 2 == 1, byte % 128)
    expect Int(sieve.offsets[index]) == offset
    expect sieve.codes[index] == if is_good { code } else { damage_mark }
    index += 1
  }

  expect sieve.count == index
  expect sieve.codes[index] == 0
}

test "every byte in every lane" {
  var sieve = Sieve()
  for shift in 0..block_size {
    expect_sifted(edit sieve, List.filled_by(256, at => u8((at + shift) % 256)))
  }
}

test "a full batch leaves nothing behind for the next" {
  var sieve = Sieve()
  for byte in [u8(0x01), 0x80, 0x00] { expect_sifted(edit sieve, List.filled(batch_size, byte)) }
}

test "any share of padding" (seed: u64, share: u8) {
  var rng = random.new(seed), sieve = Sieve()
  for size in [batch_size, 3 * block_size] {
    batch =
      List.filled_by(size, _ => if rng.below(255) < share { padding } else { u8(rng.below(256)) })
    expect_sifted(edit sieve, batch)
  }
}
