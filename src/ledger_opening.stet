// Works out a new ledger's members and links from the measurements.
part of ledger

// Opens the ledger of one region, with its markers at these heights.
pub fn Ledger.new(
  network: Network,
  partition: Partition,
  region: Size,
  heights: [Picometers],
) -> Ledger {
  spec charter = Charter { measurements: network.measurements, partition, start: heights, region }
  claim result.charter == charter and result.heights == heights
  claim result.owes_nothing() and result.sent.is_empty() and result.received.is_empty()

  markers = partition.members[region]
  var members = List<Member>(), rows = List<[Link; row_size]>(), long_rows = Map<u32, List<Link>>()
  var foreign_slots = Map<Address, u32>(), links = List<Link>()
  members.reserve_exact(markers.size)
  rows.reserve_exact(markers.size)
  for slot, marker in markers {
    invariant members.size == slot and rows.size == slot
    invariant every at in 0..slot {
      is_wired(links_at(rows, long_rows, at), markers[at], charter, foreign_slots)
    }

    spec earlier = foreign_slots
    members.push(open_member(network, heights, marker))
    find_links(network, partition, region, marker, edit foreign_slots, edit links)
    prove every at in 0..slot {
      is_wired(links_at(rows, long_rows, at), markers[at], charter, foreign_slots)
    } by {
      stays_wired(links_at(rows, long_rows, at), markers[at], charter, earlier, foreign_slots)
    }

    merge_repeats(edit links)
    prove is_wired(links, marker, charter, foreign_slots)
    add_row(edit rows, edit long_rows, links)
  }

  spec (bare_rows, bare_long_rows) = (rows, long_rows)
  find_all_reaches(edit rows, edit long_rows, members)
  prove every at in 0..rows.size {
    is_wired(links_at(rows, long_rows, at), markers[at], charter, foreign_slots)
  } by {
    prove are_alike(links_at(rows, long_rows, at), links_at(bare_rows, bare_long_rows, at))
  }

  Ledger {
    members,
    rows,
    long_rows,
    outbox: foreign_slots.keys().map(address => Owed { address }),
    charter: proof_only(charter),
    heights: proof_only(heights),
    foreign_slots: proof_only(foreign_slots),
  }
}

inline fn open_member(network: Network, heights: [Picometers], marker: u32) -> Member {
  claim is_opened(result, marker, network.measurements, heights)

  spec own = naming(network.measurements, marker)
  var member = Member { marker, height: heights[marker] }
  for done, index in network.measurements_at(marker) {
    invariant is_opened(member, marker, own[..done], heights)

    measurement = network.measurements[index]
    implied = heights[measurement.other_end(marker)] - measurement.rise_from(marker)
    member.weight += measurement.weight
    member.imbalance += (implied - member.height) * measurement.weight
  }

  member
}

// Makes a link for each of a marker's measurements, except those to benchmarks.
inline fn find_links(
  network: Network,
  partition: Partition,
  region: Size,
  marker: u32,
  edit foreign_slots: Map<Address, u32>,
  edit links: List<Link>,
) {
  require region < partition.members.size
  spec first = partition.members[region].size
  proved require are_numbered(foreign_slots, first, region)
  claim are_numbered(foreign_slots, first, region) and extends(foreign_slots, old foreign_slots)
  claim every link in links { link.slot < first + foreign_slots.size }
  claim stand_for(links, marker, network.measurements, partition, region, foreign_slots)

  spec own = naming(network.measurements, marker)
  links.clear()
  for done, index in network.measurements_at(marker) {
    invariant are_numbered(foreign_slots, first, region)
      and extends(foreign_slots, old foreign_slots)
    invariant every link in links { link.slot < first + foreign_slots.size }
    invariant stand_for(links, marker, own[..done], partition, region, foreign_slots)

    measurement = network.measurements[index]
    address = partition.addresses[measurement.other_end(marker)] else continue
    prove weight_to(links, first + foreign_slots.size) == 0 and weight_to(links, -1) == 0
    slot = if address.region == region {
      address.slot
    } else {
      foreign_slots.get_or_insert(address, u32(partition.members[region].size + foreign_slots.size))
    }

    links.push(Link { slot, weight: measurement.weight })
  }
}

fn find_all_reaches(
  edit rows: [[Link; row_size]],
  edit long_rows: Map<u32, List<Link>>,
  members: [Member],
) {
  claim every slot in 0..rows.size {
    are_alike(links_at(rows, long_rows, slot), links_at(old rows, old long_rows, slot))
  }

  for edit row in rows { find_reaches(edit row, members) }
  for _, edit row in long_rows { find_reaches(edit row, members) }
}

fn find_reaches(edit links: [Link], members: [Member]) {
  claim are_alike(links, old links)
  claim every at, link in links { link.weight == (old links)[at].weight }

  for edit link in links {
    if link.weight > 0 and members.get(link.slot) is some(neighbor) {
      link.reach = pace.reach_for(F64(link.weight) / F64(neighbor.weight))
    }
  }
}

fn merge_repeats(edit links: List<Link>) {
  claim are_alike(links, old links)

  links.sort_with((a, b) => a.slot < b.slot)
  for at in reverse 1..links.size {
    if links[at].slot == links[at - 1].slot {
      links[at - 1].weight += replace(edit links[at].weight, 0)
    }
  }

  links.retain(link => link.weight != 0)
}

fn add_row(edit rows: List<[Link; row_size]>, edit long_rows: Map<u32, List<Link>>, links: [Link]) {
  proved require every key, _ in long_rows { key < rows.size }
  claim every key, _ in long_rows { key < rows.size }
  claim rows.size == old rows.size + 1
    and weigh_the_same(links_at(rows, long_rows, old rows.size), links)
  claim every link in links_at(rows, long_rows, old rows.size) {
    link.slot < rows.size or any other in links { other.slot == link.slot }
  }

  claim every at in 0..old rows.size {
    identical(links_at(rows, long_rows, at), links_at(old rows, old long_rows, at))
  }

  slot = u32(rows.size)
  var row = [Link { slot, weight: 0 }; row_size]
  if links.size <= row_size {
    for at, link in links { row[at] = link }
  } else {
    long_rows[slot] = copy links
  }

  rows.push(row)
}
