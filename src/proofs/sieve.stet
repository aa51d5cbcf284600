part of sieve

// How many of the items before `end` aren't blank. If the one at `end` isn't either, this is its
// index in a list of them.
pub spec fn rank(items: [u8], blank: u8, end: Int) -> Int {
  decreases end
  claim 0 <= result <= max(end, 0)

  if end <= 0 { return 0 }
  rank(items, blank, end - 1) + Int(end <= items.size and items[end - 1] != blank)
}

pub proof fn rank_rises(items: [u8], blank: u8, from: Int, to: Int) {
  require 0 <= from <= to <= items.size
  decreases to - from
  claim rank(items, blank, from) <= rank(items, blank, to) <= rank(items, blank, from) + to - from
  claim (rank(items, blank, from) == rank(items, blank, to))
    == every at in from..to { items[at] == blank }

  if from < to { rank_rises(items, blank, from, to - 1) }
}

pub spec fn has_rank(items: [u8], blank: u8, at: Int, index: Int) -> Bool {
  0 <= at < items.size and items[at] != blank and rank(items, blank, at) == index
}

// The mask has a bit for each of the eight items from `start` that isn't blank.
spec fn is_mask_of(mask: u8, items: [u8], blank: u8, start: Int) -> Bool {
  0 <= start <= items.size - 8
    and every lane in 0..8 { has_bit(mask, lane) == (items[start + lane] != blank) }
}

spec fn are_masks_of(group_masks: [u8], batch: [u8], groups: Int) -> Bool {
  groups <= group_masks.size
    and every group in 0..groups { is_mask_of(group_masks[group], batch, padding, 8 * group) }
}

spec fn ones_below(mask: u8, lane: Int) -> Int {
  Int(lane > 0 and has_bit(mask, 0))
    + Int(lane > 1 and has_bit(mask, 1))
    + Int(lane > 2 and has_bit(mask, 2))
    + Int(lane > 3 and has_bit(mask, 3))
    + Int(lane > 4 and has_bit(mask, 4))
    + Int(lane > 5 and has_bit(mask, 5))
    + Int(lane > 6 and has_bit(mask, 6))
    + Int(lane > 7 and has_bit(mask, 7))
}

proof fn the_tables_list_set_lanes(mask: u8, k: Int) {
  require 0 <= k < mask.count_ones()
  claim wide_set_lanes[mask][k] == set_lanes[mask][k]
  claim has_bit(mask, set_lanes[mask][k]) and ones_below(mask, set_lanes[mask][k]) == k
}

proof fn a_mask_gives_ranks(mask: u8, items: [u8], blank: u8, start: Int) {
  require is_mask_of(mask, items, blank, start)
  claim rank(items, blank, start + 8) == rank(items, blank, start) + mask.count_ones()
  claim every k in 0..mask.count_ones() {
    wide_set_lanes[mask][k] == set_lanes[mask][k]
      and has_rank(items, blank, start + wide_set_lanes[mask][k], rank(items, blank, start) + k)
  } by {
    the_tables_list_set_lanes(mask, k)
  }

  prove ones_below(mask, 8) == mask.count_ones() by bits
}

proof fn idle_groups_add_nothing(group_masks: [u8], batch: [u8], from: Int, to: Int) {
  require are_masks_of(group_masks, batch, group_count), 0 <= from <= to <= group_count
  require rank(group_masks, 0, from) == rank(group_masks, 0, to)
  decreases to - from
  claim rank(batch, padding, 8 * from) == rank(batch, padding, 8 * to)

  if from < to {
    idle_groups_add_nothing(group_masks, batch, from, to - 1)
    a_mask_gives_ranks(group_masks[to - 1], batch, padding, 8 * (to - 1))
  }
}

// Bits are numbered from the lowest of the first byte.
spec fn bit_in(bytes: [u8], index: Int) -> Bool {
  0 <= index < 8 * bytes.size and has_bit(bytes[index / 8], index % 8)
}

proof fn a_word_has_its_bits(bytes: [u8], at: Int, word: u64) {
  require has_le64(bytes, at, word)
  claim every k in 0..64 { bit_in(bytes, 8 * at + k) == has_bit(word, k) }
}
