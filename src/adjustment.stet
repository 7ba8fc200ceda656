// A whole run: divide the network, let the threads work, and judge where they stopped.
part team, team_books, team_token

import ./imbalance_laws { same_moves_shift_alike }
import ./ledger { Charter, Ledger, Member }
import ./network { Imbalance, Network, Picometers, Tolerance, imbalance_at }
import ./partition { Address, Partition }
import ./region { Region }
import ./safra { Ring }
import ./threads { ThreadCount }
import ./verdict {
  Books, Verdict, are_right, benchmarks_are_kept, is_balanced, judge, unbalanced_count,
}
import ./worker {
  Envelope, Finished, Tally, Worker, are_letters, carried_to, letter_count, tells_to_stop,
  token_count,
}

// `limit` is the most adjustments that one thread may make.
pub data Settings { threads: ThreadCount, tolerance: Tolerance, limit: Size }

pub data Outcome {
  settings: Settings,  // those that the run was made with
  verdict: Verdict,
  heights: List<Picometers>,  // one for each marker
  tallies: List<Tally>,       // one for each thread
}

fn gather_books(take heights: List<Picometers>, take workers: List<Finished>) -> Books {
  claim are_gathered(result, heights, workers)
  claim result.letters_in_transit
    == workers.sum(one => one.tally.letters_sent - one.tally.letters_received)

  var imbalances = List<Imbalance>.filled(heights.size, 0)
  for one in workers {
    for member in one.members {
      heights[member.marker] = member.height
      imbalances[member.marker] = member.imbalance
    }
  }

  letters_in_transit = workers.sum(one => one.tally.letters_sent - one.tally.letters_received)
  Books { heights, imbalances, letters_in_transit }
}

// Makes the worker of one region.
fn hire(
  network: Network,
  partition: Partition,
  start: [Picometers],
  settings: Settings,
  number: Size,
) -> Worker {
  region = Region.new(Ledger.new(network, partition, number, start), settings.tolerance)
  Worker.new(region, number, partition.members.size, settings.limit)
}

fn run_threads(network: Network, start: [Picometers], settings: Settings) -> List<Finished> {
  partition = Partition.new(network, settings.threads)
  threads.run(partition.members.size, thread => hire(network, partition, start, settings, thread))
}

// Adjusts the network from the heights in `start`.
pub fn run(network: Network, take start: List<Picometers>, settings: Settings) -> Outcome {
  proved require start.size == network.markers.size, benchmarks_are_kept(network, start)
  claim benchmarks_are_kept(network, result.heights)
  claim (result.verdict is :settled) == every at in 0..network.markers.size {
    is_balanced(network, result.heights, settings.tolerance, at)
  }

  claim if result.verdict is :unsettled(count) {
    count == unbalanced_count(network, result.heights, settings.tolerance)
      and any tally in result.tallies { tally.adjustments >= settings.limit }
  }

  workers = run_threads(network, start, settings)
  tallies = workers.map(one => one.tally)
  books = gather_books(start, workers)
  verdict = judge(network, books, settings.tolerance) catch fault {
    panic("the threads' books are wrong: {fault}")
  }

  if verdict is not :settled and not tallies.any(tally => tally.adjustments >= settings.limit) {
    panic("the threads stopped with work left to do")
  }

  Outcome { settings, verdict, heights: books.heights, tallies }
}
