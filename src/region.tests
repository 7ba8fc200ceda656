import ./samples { Sketch, Threads, draw, triangle }

type Action = adjust(u8) | send(u8) | deliver(u8)

fn regions_of(network: Network, count: Size) -> List<Region> {
  divide(network, Partition.new(network, count), network.carried_heights(), 1)
}

test "once mail is drained, each imbalance is what the measurements give" (
  sketch: Sketch,
  threads: Threads,
  actions: List<Action>,
) {
  network = draw(sketch)
  var regions = regions_of(network, threads), mail = List<Letter>()
  for action in actions {
    match action {
      :adjust(choice) => _ = regions[choice % regions.size].adjust_worst()
      :send(choice) => mail.append(regions[choice % regions.size].take_letters())
      :deliver(choice) => if not mail.is_empty() {
        letter = mail.remove(choice % mail.size)
        regions[letter.to].receive(letter.corrections)
      }
    }
  }

  for edit region in regions { mail.append(region.take_letters()) }
  for letter in mail { regions[letter.to].receive(letter.corrections) }

  members = regions.flat_map(region => region.members)
  var heights = network.carried_heights()
  for member in members { heights[member.marker] = member.height }
  imbalances = network.imbalances(heights)
  expect members.all(member => member.imbalance == imbalances[member.marker])
}

test "corrections for the same marker are merged" (sketch: Sketch, threads: Threads) {
  var regions = regions_of(draw(sketch), threads)
  for edit region in regions {
    for _ in 0..50 { _ = region.adjust_worst() }
    letters = region.take_letters()
    addresses = letters.flat_map(letter => letter.corrections.map(one => (letter.to, one.slot)))
    expect Set.of(addresses).size == addresses.size
    expect Set.of(letters.map(letter => letter.to)).size == letters.size
    expect region.take_letters().is_empty()
  }
}

fn Member.mean_misfit(self) -> F64 { F64(@imbalance.abs()) / F64(@weight) }

test "only the worst marker moves" (sketch: Sketch) {
  var region = copy regions_of(draw(sketch), 1)[0]
  for _ in 0..20 {
    before = copy region.members
    has_moved = region.adjust_worst()
    expect has_moved == before.any(member => member.imbalance.abs() > member.weight)
    for slot, member in before {
      if member.height == region.members[slot].height { continue }

      // Scores are F32s, so markers that agree to six digits count as tied.
      expect before.all(other => other.mean_misfit() <= member.mean_misfit() * 1.000001)
    }
  }
}

test "a loop's misclosure is spread evenly" {
  var region = copy regions_of(triangle(), 1)[0]
  while region.adjust_worst() {}
  expect region.is_within_tolerance()
  for member in region.members {
    expect (member.height - [1000, 1900, 3800][member.marker]).abs() <= 2
  }
}
