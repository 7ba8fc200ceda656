// A whole run: divide the network, let the threads work, and judge where they stopped.
import ./ledger { Ledger }
import ./network { Imbalance, Network, Picometers, Tolerance }
import ./partition { Partition }
import ./region { Region }
import ./threads { ThreadCount }
import ./verdict { Books, Verdict, benchmarks_are_kept, is_balanced, judge, unbalanced_count }
import ./worker { Finished, Tally, Worker }

// `limit` is the most adjustments that one thread may make.
pub data Settings { threads: ThreadCount, tolerance: Tolerance, limit: Size }

// There's a height for each marker, and a tally for each thread.
pub data Outcome { verdict: Verdict, heights: List<Picometers>, tallies: List<Tally> }

fn gather_books(take heights: List<Picometers>, take workers: List<Finished>) -> Books {
  var imbalances = List<Imbalance>.filled(heights.size, 0)
  for one in workers {
    for member in one.members {
      heights[member.marker] = member.height
      imbalances[member.marker] = member.imbalance
    }
  }

  letters_in_transit = workers.sum(one => one.tally.letters_sent - one.tally.letters_received)
  Books { heights, imbalances, letters_in_transit }
}

fn run_threads(network: Network, start: [Picometers], settings: Settings) -> List<Finished> {
  partition = Partition.new(network, settings.threads)
  count = partition.members.size
  threads.run(count, thread => {
    region = Region.new(Ledger.new(network, partition, thread, start), settings.tolerance)
    Worker.new(region, thread, count, settings.limit)
  })
}

// Adjusts the network from the heights in `start`, which has each benchmark at its fixed height.
pub fn run(network: Network, take start: List<Picometers>, settings: Settings) -> Outcome {
  claim benchmarks_are_kept(network, result.heights)
  claim (result.verdict is :settled) == every at in 0..network.markers.size {
    is_balanced(network, result.heights, settings.tolerance, at)
  }

  claim if result.verdict is :unsettled(count) {
    count == unbalanced_count(network, result.heights, settings.tolerance)
      and any tally in result.tallies { tally.adjustments >= settings.limit }
  }

  workers = run_threads(network, start, settings)
  tallies = workers.map(one => one.tally)
  books = gather_books(start, workers)
  verdict = judge(network, books, settings.tolerance) catch fault {
    panic("the threads' books are wrong: {fault}")
  }

  if verdict is not :settled and not tallies.any(tally => tally.adjustments >= settings.limit) {
    panic("the threads stopped with work left to do")
  }

  Outcome { verdict, heights: books.heights, tallies }
}
