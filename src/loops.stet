// Finds the records that the rest of a survey checks, which are those that lie on a loop. It never
// looks at a length or a rise.
part loops_proof

import ./record { Record, datum }

// How a search from the datum first reached a point. The datum's own branch has no record.
type Branch { parent: u32, record: Size?, depth: Size }

// Without the record at `left_out`, nothing ties the marked points to the rest, where the datum is.
pub spec fn are_cut_off(is_marked: [Bool], records: [Record], left_out: Int) -> Bool {
  is_marked.has(true) and is_marked.get(datum) == false and every index, one in records {
    index == left_out or is_marked.get(one.from) == is_marked.get(one.to)
  }
}

// Says that leaving out this record would untie a marker.
pub spec fn is_only_tie(point_count: Int, records: [Record], index: Int) -> Bool {
  any is_marked: List<Bool> {
    is_marked.size == point_count and are_cut_off(is_marked, records, index)
  }
}

fn grow_tree(point_count: Size, records: [Record]) -> List<Branch> {
  claim result.size == point_count and is_tree(result, records)

  var records_at = List.filled(point_count, List<Size>())
  for index, one in records {
    invariant every done in records[..index] { done.from < point_count and done.to < point_count }

    records_at[one.from].push(index)
    records_at[one.to].push(index)
  }

  var branches = List<Branch?>.filled(point_count, none), waiting = Deque<u32>()
  branches[datum] = Branch { parent: datum, record: none, depth: 0 }
  waiting.push_back(datum)
  while waiting.pop_front() is some(parent) {
    depth = branches[parent]?.depth else panic("a waiting point has been reached")
    for index in records_at[parent] {
      invariant is_growing(branches, records) and branches[parent]?.depth == depth

      point = records[index].other_end(parent) else panic("the record is at this point")
      if branches[point] is not none { continue }
      branches[point] = Branch { parent, record: index, depth: depth + 1 }
      waiting.push_back(point)
    }
  }

  List.filled_by(point_count, point => branches[point] else panic("every marker is tied"))
}

// Returns the point that the tree reaches by this record, if it's one of the tree's.
fn point_reached_by(tree: [Branch], records: [Record], index: Size) -> u32? {
  one = records[index]
  if tree[one.to].record == index { return one.to }
  if tree[one.from].record == index { one.from } else { none }
}

// Climbs the tree from both ends of a record until they meet, since each branch on the way is on a
// loop with it. `skips` leads past the branches that are known to be on one, or else nowhere.
fn close_loop(tree: [Branch], edit skips: [u32], record: Record) {
  proved require is_rooted(tree), are_skips(tree, skips)
  proved require record.from < tree.size, record.to < tree.size
  claim are_skips(tree, skips)
  claim every top in 1..tree.size {
    (skips[top] != top) == ((old skips)[top] != top or crosses(tree, top, record.from, record.to))
  }

  var lower = record.from, upper = record.to
  while lower != upper {
    invariant lower < tree.size and upper < tree.size and are_skips(tree, skips)
    invariant every top in 1..tree.size {
      if skips[top] == top {
        (old skips)[top] == top
          and crosses(tree, top, lower, upper) == crosses(tree, top, record.from, record.to)
      } else {
        (old skips)[top] != top or crosses(tree, top, record.from, record.to)
      }
    }

    if tree[lower].depth < tree[upper].depth { swap(edit lower, edit upper) }
    next = if skips[lower] == lower { tree[lower].parent } else { skips[lower] }
    skips[lower] = skips[next]
    lower = next
  }
}

// Says for each record whether every marker would still be tied without it. All of them have to be
// tied with it.
pub fn find_checked(point_count: Size, records: [Record]) -> List<Bool> {
  claim result.size == records.size
  claim every index, is_checked in result {
    is_checked == not is_only_tie(point_count, records, index)
  }

  tree = grow_tree(point_count, records)
  var skips = List.filled_by(point_count, point => u32(point))
  for index, one in records {
    invariant every top in 1..tree.size {
      (skips[top] != top) == is_bypassed(tree, records, top, index)
    }

    if point_reached_by(tree, records, index) is none { close_loop(tree, edit skips, one) }
  }

  prove every index in 0..records.size {
    is_only_tie(point_count, records, index)
      == (point_reached_by(tree, records, index) is some(top) and skips[top] == top)
  } by {
    only_ties_are_branches_with_no_bypass(tree, records, index)
  }

  List.filled_by(records.size, index => {
    point = point_reached_by(tree, records, index) else return true
    skips[point] != point
  })
}
