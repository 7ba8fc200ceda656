import random
import ./fixtures { expect_exact_imbalances, workers_of }
import ./network { Network }
import ./samples { District, Leg, Sketch, Stop, Threads, draw, lay_out }

// A thread empties its mailbox before each turn. Here one letter may be delivered at a time and be
// answered by several, so without a bound the mail would multiply for millions of turns.
const largest_backlog = 100

// Gives turns and delivers mail in a random order, so that the token can overtake a letter. Some
// seeds starve the workers, and others the mail. An idle worker only gets a turn after a delivery.
fn run_in_any_order(edit workers: [Worker], seed: u64, longest_turn: Size = 4) {
  var rng = random.new(seed), mail = List<Envelope>(), is_awake = List.filled(workers.size, true)
  delivery_odds = 1 + rng.below(9)
  while not workers.all(one => one.has_stopped) {
    expect is_awake.has(true) or not mail.is_empty()  // Otherwise they'd wait forever.
    if not mail.is_empty() and (rng.below(10) < delivery_odds or mail.size > largest_backlog) {
      envelope = mail.swap_remove(rng.below(mail.size))
      workers[envelope.to].receive(envelope.message)
      is_awake[envelope.to] = not workers[envelope.to].has_stopped
      continue
    }

    at = rng.below(workers.size)
    if not is_awake[at] { continue }
    sent = workers[at].take_turn(1 + rng.below(longest_turn))
    is_awake[at] = not workers[at].is_idle()
    mail.extend(sent)
    if sent.any(envelope => envelope.message is :stop) {
      expect workers.all(one => one.is_idle())
      expect mail.all(envelope => envelope.message is :stop)
    }
  }
}

test "in any order, workers stop when all is quiet and not before" (
  sketch: Sketch,
  threads: Threads,
  seed: u64,
) {
  var workers = workers_of(draw(sketch), threads, 1_000_000)
  run_in_any_order(edit workers, seed)
  expect workers.all(one => one.region.is_within_tolerance())
}

test "workers settle when they write faster than their mail is delivered" {
  stops = [(0, 1), (0, 1), (0, 1), (1, 3), (4, 1)].map(((to, weight)) => {
    Stop { fixed_height: none, is_benchmark: false, leg: Leg { to, rise: 0, weight } }
  })

  network = draw(Sketch { stops, crossings: [(2, Leg { to: 1, rise: 218378070, weight: 1 })] })
  var workers = workers_of(network, 3, 1_000_000)
  run_in_any_order(edit workers, 224)
  expect workers.all(one => one.region.is_within_tolerance())
}

fn settles_in_lockstep(network: Network, threads: Size) -> Bool {
  var workers = workers_of(network, threads, 1_000_000)
  while not workers[0].has_stopped {
    var mail = List<Envelope>()
    for edit one in workers { mail.append(one.take_turn(2)) }
    for envelope in mail { workers[envelope.to].receive(envelope.message) }
  }

  workers.all(one => one.region.is_within_tolerance())
}

test "workers that always move at the same moment settle too" (sketch: Sketch, threads: Threads) {
  expect settles_in_lockstep(draw(sketch), threads)
}

test "two workers don't keep each other swinging forever" {
  stops = [(0, 1), (0, 1), (0, 6), (0, 1), (0, 1), (2, 7), (0, 1), (0, 1)].map(((to, weight)) => {
    Stop { fixed_height: none, is_benchmark: false, leg: Leg { to, rise: 0, weight } }
  })

  network = draw(Sketch {
    stops,
    crossings: [
      (3, Leg { to: 2, rise: 0, weight: 5 }),
      (4, Leg { to: 3, rise: -625229, weight: 2 }),
    ],
  })

  expect settles_in_lockstep(network, 2)
}

fn expect_drained(network: Network, threads: Size, seed: u64, limit: Size, longest_turn: Size) {
  var workers = workers_of(network, threads, limit)
  run_in_any_order(edit workers, seed, longest_turn)
  expect workers.all(one => one.tally.adjustments <= limit)
  for one in workers {
    if one.tally.adjustments == limit { continue }
    expect one.finish().members.all(member => member.imbalance.abs() <= member.weight)
  }

  expect_exact_imbalances(network, workers.flat_map(one => one.finish().members))
}

test "workers that reach their limit still drain their mail" (
  sketch: Sketch,
  threads: Threads,
  seed: u64,
  limit: u8,
) {
  expect_drained(draw(sketch), threads, seed, limit, 4)
}

test "a district's workers drain their mail, and only stop short at their limit" (
  district: District,
  threads: Threads,
  seed: u64,
) {
  expect_drained(lay_out(district), threads, seed, 10_000, 1024)
}
