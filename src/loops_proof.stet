// Proves that a record is some marker's only tie just if it's a branch that no other record
// bypasses.
part of loops

spec fn joins(records: [Record], index: Size?, a: Int, b: Int) -> Bool {
  index is some(at)
    and at < records.size
    and ((records[at].from == a and records[at].to == b)
      or (records[at].from == b and records[at].to == a))
}

spec fn is_growing(branches: [Branch?], records: [Record]) -> Bool {
  branches.size > 0
    and branches[datum] is some(root)
    and root.depth == 0
    and root.record is none
    and every point in 1..branches.size {
      if branches[point] is some(own) {
        own.parent < branches.size
          and branches[own.parent] is some(above)
          and above.depth < own.depth
          and joins(records, own.record, point, own.parent)
      }
    }
}

spec fn climbs(tree: [Branch], point: Int) -> Bool {
  1 <= point < tree.size
    and tree[point].parent < tree.size
    and tree[tree[point].parent].depth < tree[point].depth
}

spec fn is_rooted(tree: [Branch]) -> Bool {
  tree.size > 0 and tree[datum].depth == 0 and every point in 1..tree.size { climbs(tree, point) }
}

spec fn is_tree(tree: [Branch], records: [Record]) -> Bool {
  is_rooted(tree)
    and tree[datum].record is none
    and (every one in records { one.from < tree.size and one.to < tree.size })
    and every point in 1..tree.size {
      joins(records, tree[point].record, point, tree[point].parent)
    }
}

spec fn depth_of(tree: [Branch], point: Int) -> Int { tree.get(point)?.depth else 0 }

// Says that the way from `point` to the datum passes `top`.
spec fn is_below(tree: [Branch], top: Int, point: Int) -> Bool {
  decreases depth_of(tree, point)
  claim if result { point == top or depth_of(tree, point) > depth_of(tree, top) }

  point == top or (climbs(tree, point) and is_below(tree, top, tree[point].parent))
}

spec fn crosses(tree: [Branch], top: Int, a: Int, b: Int) -> Bool {
  is_below(tree, top, a) != is_below(tree, top, b)
}

// Each skip leads up, and never past a branch that has no skip of its own.
spec fn are_skips(tree: [Branch], skips: [u32]) -> Bool {
  skips.size == tree.size
    and (every point, skip in skips {
      skip == point or (skip < tree.size and tree[skip].depth < tree[point].depth)
    })
    and every top in 1..tree.size {
      if skips[top] == top {
        every point, skip in skips { not crosses(tree, top, point, skip) }
      }
    }
}

// One of the first `count` records leads out from below `top`, besides its own branch.
spec fn is_bypassed(tree: [Branch], records: [Record], top: Int, count: Int) -> Bool {
  any index, one in records {
    index < count and tree.get(top)?.record != index and crosses(tree, top, one.from, one.to)
  }
}

// A point that's cut off is below the branch that was left out, along with all that are.
proof fn cuts_follow_the_tree(
  tree: [Branch],
  records: [Record],
  is_marked: [Bool],
  index: Size,
  point: Int,
) {
  require is_tree(tree, records), index < records.size, 0 <= point < tree.size
  require is_marked.size == tree.size, are_cut_off(is_marked, records, index)
  decreases depth_of(tree, point)
  claim is_marked[point]
    == (point_reached_by(tree, records, index) is some(top)
      and is_marked[top]
      and is_below(tree, top, point))

  if point != datum {
    cuts_follow_the_tree(tree, records, is_marked, index, tree[point].parent)
  }
}

proof fn a_cut_has_no_bypass(tree: [Branch], records: [Record], is_marked: [Bool], index: Size) {
  require is_tree(tree, records), index < records.size
  require is_marked.size == tree.size, are_cut_off(is_marked, records, index)
  claim point_reached_by(tree, records, index) is some(top)
    and not is_bypassed(tree, records, top, records.size)

  prove every point in 0..tree.size {
    is_marked[point]
      == (point_reached_by(tree, records, index) is some(top)
        and is_marked[top]
        and is_below(tree, top, point))
  } by {
    cuts_follow_the_tree(tree, records, is_marked, index, point)
  }
}

proof fn only_ties_are_branches_with_no_bypass(tree: [Branch], records: [Record], index: Size) {
  require is_tree(tree, records), index < records.size, tree.size <= 1 << 48
  claim is_only_tie(tree.size, records, index)
    == (point_reached_by(tree, records, index) is some(top)
      and not is_bypassed(tree, records, top, records.size))

  if point_reached_by(tree, records, index) is some(top)
      and not is_bypassed(tree, records, top, records.size) {
    spec is_marked = range_list(0, tree.size).map(point => is_below(tree, top, point))
    prove is_marked[top]
  } else {
    prove every is_marked: List<Bool> {
      not (is_marked.size == tree.size and are_cut_off(is_marked, records, index))
    } by {
      if is_marked.size == tree.size and are_cut_off(is_marked, records, index) {
        a_cut_has_no_bypass(tree, records, is_marked, index)
      }
    }
  }
}
