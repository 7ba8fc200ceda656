import ./fixtures { expect_exact_imbalances, regions_of }
import ./ledger { Member }
import ./network { Measurement, Network }
import ./samples { District, Sketch, Threads, draw, lay_out, steepened, triangle }
import ./survey

type Action = adjust(u8) | send(u8) | deliver(u8)

// Closes a copy, so that looking doesn't book the region's own steps.
fn Region.members(self) -> List<Member> { (copy self).close().into_members() }

fn expect_exact_books(network: Network, threads: Size, actions: [Action], turn_length: Size) {
  var regions = regions_of(network, threads), mail = List<Letter>()
  for action in actions {
    match action {
      :adjust(choice) => _ = regions[choice % regions.size].adjust(turn_length)
      :send(choice) => mail.append(regions[choice % regions.size].take_letters())
      :deliver(choice) => if not mail.is_empty() {
        letter = mail.remove(choice % mail.size)
        regions[letter.to].receive(letter.corrections)
      }
    }
  }

  for edit region in regions { mail.append(region.take_letters()) }
  for letter in mail { regions[letter.to].receive(letter.corrections) }

  expect_exact_imbalances(network, regions.flat_map(region => region.members()))
}

test "once mail is drained, each imbalance is what the measurements give" (
  sketch: Sketch,
  threads: Threads,
  actions: List<Action>,
  steepness: u8,
) {
  expect_exact_books(steepened(draw(sketch), each(0, steepness)), threads, actions, 1)
}

test "a district's books are exact too, after turns of a real length" (
  district: District,
  threads: Threads,
  actions: List<Action>,
) {
  expect_exact_books(lay_out(district), threads, actions, 256)
}

test "corrections for the same marker are merged" (
  sketch: Sketch,
  district: District,
  threads: Threads,
) {
  var regions = regions_of(draw(sketch), threads) + regions_of(lay_out(district), threads)
  for edit region in regions {
    _ = region.adjust(50)
    letters = region.take_letters()
    addresses = letters.flat_map(letter => letter.corrections.map(one => (letter.to, one.slot)))
    expect Set.of(addresses).size == addresses.size
    expect Set.of(letters.map(letter => letter.to)).size == letters.size
    expect region.take_letters().is_empty()
  }
}

fn Member.mean_misfit(self) -> F64 { F64(@imbalance.abs()) / F64(@weight) }

// Makes up to `most` adjustments singly, and judges each by the exact books. Returns how many.
fn adjust_singly(edit region: Region, most: Size) -> Size {
  var before = region.members()
  for done in 0..most {
    has_moved = region.adjust(1) == 1
    expect has_moved == before.any(member => member.imbalance.abs() > member.weight)
    if not has_moved { return done }

    after = region.members()
    moved = List.filled_by(after.size, at => at).filter(at => before[at].height != after[at].height)
    expect moved.size == 1

    // Scores have 32 bits, so markers that agree to six digits count as tied.
    tied = before[moved[0]].mean_misfit() * 1.000001
    expect before.all(other => other.mean_misfit() <= tied)
    before = after
  }

  most
}

// A turn picks its markers in a loop of its own, and has to end where single adjustments do.
fn expect_worst_first(edit region: Region, turn_length: Size) {
  var twin = copy region
  expected = adjust_singly(edit twin, turn_length)
  expect region.adjust(turn_length) == expected
  expect region.members() == twin.members()
}

test "only the worst marker moves" (sketch: Sketch, steepness: u8) {
  var regions = regions_of(steepened(draw(sketch), each(0, steepness)), 1)
  expect_worst_first(edit regions[0], 1024)
}

test "a turn whose misfits shrink by many digits doesn't steer by rounding errors" {
  blunder =
    "benchmark a 0\nlevel a b 0 300\nlevel b c 0 70\nlevel c a {each(1, 10, 100, 1000)} 1100"
  var regions = regions_of(survey.parse(blunder).network, 1)
  expect_worst_first(edit regions[0], 2000)
  expect regions[0].is_within_tolerance()
}

test "only the worst marker of a district moves, from turn to turn as mail comes in" (
  district: District,
  threads: Threads,
) {
  var regions = regions_of(lay_out(district), threads)
  for turn_length in [64, 1024, 64] {
    for at in 0..regions.size {
      expect_worst_first(edit regions[at], turn_length)
      letters = regions[at].take_letters()
      for letter in letters { regions[letter.to].receive(letter.corrections) }
    }
  }
}

test "a loop's misclosure is spread evenly" {
  var region = copy regions_of(triangle(), 1)[0]
  expect region.adjust(1000) < 1000
  expect region.is_within_tolerance()
  for member in region.members() {
    expect (member.height - [1000, 1900, 3800][member.marker]).abs() <= 2
  }
}

test "an imbalance that passes the tolerance by less than a float can tell is adjusted" {
  (heavy, excess) = (1 << 60, each(0, 1))
  network = Network.new(copy triangle().markers[..2], [
    Measurement { from: 0, to: 1, rise: 1, weight: heavy },
    Measurement { from: 0, to: 1, rise: 1 + excess, weight: 1 },
  ])

  regions = regions_of(network, 1, start: [1000, 1000])
  expect regions[0].is_within_tolerance() == (excess == 0)
}

test "corrections that dwarf an imbalance and then cancel don't hide it" {
  var region = copy regions_of(triangle(), 1)[0]
  for amount in [i128(1) << 90, -(i128(1) << 90)] {
    region.receive([Correction { slot: 0, amount }, Correction { slot: 1, amount }])
  }

  expect not region.is_within_tolerance()
}

test "the worst marker moves first in a mesh of several blocks, with its border and a hub" {
  var lines = "benchmark 0 0\n"
  for at in 0..300 {
    for far in [at + 1, at + 17] + (if at % 40 == 5 { [150] } else { [] }) {
      lines.add("level {at} {far} 0.00{at * far % 97} {100 + at * far % 500}\n")
    }
  }

  var regions = regions_of(survey.parse(lines).network, 2)
  expect_worst_first(edit regions[each(0, 1)], 1500)
}
