import ./fixtures { ledgers_of }
import ./ledger { Member }
import ./network { Network }
import ./samples { District, Sketch, Threads, draw, lay_out, steepened, triangle }
import ./survey

// The two halves of a network's first region.
data Halves { ledger: Ledger, steering: Steering }

fn Halves.new(network: Network, threads: Size) -> Halves {
  var ledger = ledgers_of(network, threads)[0]
  steering = Steering.new(edit ledger, 1)
  Halves { ledger, steering }
}

fn Halves.booked_members(take self) -> List<Member> {
  @steering.book_steps(edit @ledger)
  @ledger.into_members()
}

// Returns the slot that the estimates will move next, and its step.
fn Halves.next_move(take self) -> (u32, F64) {
  slot = item_of(@steering.worst)
  is_on_border = @steering.estimates[slot].site is :border
  links = @ledger.links_of(slot)
  used = if @steering.estimates[slot].site is :line { links[..2] } else { links }
  (slot, @steering.move(slot, used, is_on_border))
}

fn expect_steps_booked_exactly(take region: Halves) {
  var heights = region.ledger.members.map(member => member.height)
  for _ in 0..200 {
    if region.steering.is_within_tolerance { break }
    (slot, step) = region.next_move()
    heights[slot] += exactly(step)
    expect region.steering.adjust(edit region.ledger, 1) == 1
    expect region.booked_members().map(member => member.height) == heights
  }
}

test "the ledger gets every step that the estimates took" (district: District, threads: Threads) {
  expect_steps_booked_exactly(Halves.new(lay_out(district), threads))
}

test "steps that a float can't add up are booked to the last picometer" {
  expect_steps_booked_exactly(Halves.new(steepened(triangle(), each(26, 28, 29, 30)), 1))
}

test "so are steps on either side of the 9 km where a float starts to skip picometers" {
  blunder = "benchmark a 0\nlevel a b 0 300\nlevel b c 0 70\nlevel c a {2000 * each(1..40)} 1100"
  expect_steps_booked_exactly(Halves.new(survey.parse(blunder).network, 1))
}

test "the travel allows for corrections that are too small to change an estimate" {
  var region = Halves.new(triangle(), 1)
  amounts = [i128(1) << 70] + List.filled(1000, i128(1) << 16)
  corrections = amounts.map(amount => Correction { slot: 0, amount })
  for correction in corrections { region.ledger.receive(correction) }
  region.steering.notice(edit region.ledger, corrections)

  member = region.ledger.members[0]
  error = region.steering.estimates[0].misfit - F64(member.imbalance) / F64(member.weight)
  expect error.abs() <= region.steering.travel / F64(1 << 50)
}

test "after each turn, the estimates are right to seven digits of the worst misfit" (
  sketch: Sketch,
  steepness: u8,
  district: District,
  threads: Threads,
) {
  for network in [steepened(draw(sketch), steepness), lay_out(district)] {
    var region = Halves.new(network, threads)
    for _ in 0..50 {
      _ = region.steering.adjust(edit region.ledger, 64)
      misfits = region.booked_members().map(member => F64(member.imbalance) / F64(member.weight))
      allowed = 1e-7 * max(misfits.map(misfit => misfit.abs()).max() else 0.0, 1.0)
      for slot, estimate in region.steering.estimates {
        expect (estimate.misfit - misfits[slot]).abs() <= allowed
      }
    }
  }
}

test "a whole float of any size converts exactly" (digits: Int, shift: u8) {
  whole = i128(digits >> 11) << (shift % 62)
  expect exactly(F64(whole)) == whole
}
