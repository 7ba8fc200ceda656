// Keeps track of which of a fixed set of items has the score that's furthest from zero.
//
// Each block of items has a bound that none of their entries exceeds, and so has each group of
// blocks. Setting a score only ever raises bounds, which is cheap. A search tightens the bounds
// above one item, with vector instructions, so it's quickest if changes stay within a block.

pub const block_size = 64
const group_size = 256
const lanes = 32

// An entry has a score in its high bits and an item in its low ones, so a match is one `max`.
pub type Entry = Int

pub type Ranking { pub readonly items: List<Entry>, blocks: List<Entry>, groups: List<Entry> }
  claim @blocks.size % lanes == 0 and @groups.size % lanes == 0
  claim @items.size <= @blocks.size * block_size
  claim @items.size <= max(@groups.size, 1) * group_size * block_size
  claim every item, entry in @items {
    0 <= entry <= @blocks[item / block_size]
      and (@groups.is_empty() or entry <= @groups[item / block_size / group_size])
  }

pub spec fn Ranking.is_bounded_by(self, bound: Entry) -> Bool {
  every entry in @items { entry <= bound }
}

// Returns the part of a score that's compared: its exponent, and the first 20 bits of its fraction.
pub spec fn rank_of(score: F64) -> Int { Int((score.bits() >> 32) & 0x7fff_ffff) }

pub spec fn entry_of(item: Int, score: F64) -> Int { rank_of(score) * (1 << 32) + item }

pub inline fn item_of(entry: Entry) -> u32 { u32.wrap(entry) }

// The bits of positive floats are in the same order as their values. This keeps six digits.
inline fn entry_for(item: u32, score: F64) -> Entry {
  claim result == entry_of(item, score)

  Int(score.bits() & 0x7fff_ffff_0000_0000) | Int(item)
}

// No item has an entry yet.
pub fn Ranking.new(count: u32) -> Ranking {
  claim result.items.size >= count and result.is_bounded_by(0)

  blocks = max(1, Int(count).ceil_div(block_size))
  groups = if blocks > group_size { blocks.ceil_div(group_size) } else { 0 }
  Ranking {
    items: List.filled(blocks * block_size, 0),
    blocks: List.filled(blocks.round_up(lanes), 0),
    groups: List.filled(groups.round_up(lanes), 0),
  }
}

pub inline fn Ranking.set(edit self, item: u32, score: F64) -> ignorable Entry {
  claim result == entry_of(item, score) and @items == (old @items).with_item_at(item, result)

  entry = entry_for(item, score)
  block = item / block_size
  @items[item] = entry
  @blocks[block] = max(@blocks[block], entry)
  if not @groups.is_empty() {
    @groups[block / group_size] = max(@groups[block / group_size], entry)
  }

  entry
}

pub inline fn Ranking.withdraw(edit self, item: u32) { @items[item] = 0 }

pub inline fn Ranking.holds(self, entry: Entry) -> Bool { @items[item_of(entry)] == entry }

inline fn highest_of(entries: [Entry]) -> Entry {
  proved require entries.size % lanes == 0
  claim every entry in entries { entry <= result }
  claim result >= 0

  var row = [0; lanes]
  for at in 0..entries.size / lanes {
    chunk = entries.chunk(at, lanes)
    for k in 0..lanes { row[k] = max(row[k], chunk[k]) }
  }

  var highest = Int.min_value()
  for k in 0..lanes { highest = max(highest, row[k]) }
  highest
}

// Tightens the bounds above an item, and returns a bound on every entry. That's the highest entry
// if the ranking `holds` it, and zero if there are none. Otherwise search again, from its item.
pub inline fn Ranking.search_from(edit self, item: u32) -> Entry {
  claim @is_bounded_by(result)

  block = Int(item / block_size)
  group = block / group_size

  // A bound is left out of the scan of its own level, so that no scan waits for another.
  @blocks[block] = 0
  if not @groups.is_empty() { @groups[group] = 0 }
  in_block = highest_of(@items.chunk(block, block_size))
  in_group = max(in_block, highest_of(@blocks.chunk_up_to(group, group_size)))
  @blocks[block] = in_block
  if @groups.is_empty() { return in_group }
  highest = max(in_group, highest_of(@groups))
  @groups[group] = in_group
  highest
}

// Returns the highest entry, or zero if there are none, given any bound on them.
pub simd fn Ranking.highest(edit self, bound: Entry) -> Entry {
  claim if (old self).is_bounded_by(bound) { @is_bounded_by(result) }
  claim result == 0 or @holds(result)

  var entry = bound
  while entry != 0 and not @holds(entry) { entry = @search_from(item_of(entry)) }
  entry
}
