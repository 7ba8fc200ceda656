// Finds the records that the rest of a survey checks, which are those that lie on a loop. It never
// looks at a length or a rise.
import ./record { Record, datum }

// How a search from the datum first reached a point. The datum's own branch has no record.
type Branch { parent: u32, record: Size?, depth: Size }

fn grow_tree(point_count: Size, records: [Record]) -> List<Branch> {
  var records_at = List.filled(point_count, List<Size>())
  for index, one in records {
    records_at[one.from].push(index)
    records_at[one.to].push(index)
  }

  var branches = List<Branch?>.filled(point_count, none), waiting = Deque<u32>()
  branches[datum] = Branch { parent: datum, record: none, depth: 0 }
  waiting.push_back(datum)
  while waiting.pop_front() is some(parent) {
    depth = branches[parent]?.depth else panic("a waiting point has been reached")
    for index in records_at[parent] {
      point = records[index].other_end(parent) else panic("the record is at this point")
      if branches[point] is not none { continue }
      branches[point] = Branch { parent, record: index, depth: depth + 1 }
      waiting.push_back(point)
    }
  }

  List.filled_by(point_count, point => branches[point] else panic("every marker is tied"))
}

// Returns the point that the tree reaches by this record, if it's one of the tree's.
fn point_reached_by(tree: [Branch], records: [Record], index: Size) -> u32? {
  one = records[index]
  if tree[one.to].record == index { return one.to }
  if tree[one.from].record == index { one.from } else { none }
}

// Climbs the tree from both ends of a record until they meet, since each branch on the way is on a
// loop with it. `skips` leads past the branches that are known to be on one, or else nowhere.
fn close_loop(tree: [Branch], edit skips: [u32], record: Record) {
  var lower = record.from, upper = record.to
  while lower != upper {
    if tree[lower].depth < tree[upper].depth { swap(edit lower, edit upper) }
    next = if skips[lower] == lower { tree[lower].parent } else { skips[lower] }
    skips[lower] = skips[next]
    lower = next
  }
}

// Says for each record whether every marker would still be tied without it. All of them have to be
// tied with it.
pub fn find_checked(point_count: Size, records: [Record]) -> List<Bool> {
  tree = grow_tree(point_count, records)
  var skips = List.filled_by(point_count, point => u32(point))
  for index, one in records {
    if point_reached_by(tree, records, index) is none { close_loop(tree, edit skips, one) }
  }

  List.filled_by(records.size, index => {
    point = point_reached_by(tree, records, index) else return true
    skips[point] != point
  })
}
