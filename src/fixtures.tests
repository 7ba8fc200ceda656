// Sets up a network's ledgers, regions or workers for the other modules' tests, one for each
// thread. They start from the carried heights unless they're given others, with a tolerance of 1.
import ./ledger { Ledger, Member }
import ./network { Network, Picometers }
import ./partition { Partition }
import ./region { Region }
import ./worker { Worker }

pub fn ledgers_of(
  network: Network,
  threads: Size,
  start: List<Picometers>? = none,
) -> List<Ledger> {
  (partition, heights) = (Partition.new(network, threads), start else network.carried_heights())
  List.filled_by(partition.members.size, at => Ledger.new(network, partition, at, heights))
}

pub fn regions_of(
  network: Network,
  threads: Size,
  start: List<Picometers>? = none,
) -> List<Region> {
  ledgers_of(network, threads, start).map(ledger => Region.new(ledger, 1))
}

pub fn workers_of(network: Network, threads: Size, limit: Size) -> List<Worker> {
  regions = regions_of(network, threads)
  List.filled_by(regions.size, at => Worker.new(regions[at], at, regions.size, limit))
}

// Checks that each member's imbalance is what the measurements give for all of their heights.
pub fn expect_exact_imbalances(network: Network, members: [Member]) {
  var heights = network.carried_heights()
  for member in members { heights[member.marker] = member.height }
  imbalances = network.imbalances(heights)
  expect members.all(member => member.imbalance == imbalances[member.marker])
}
