import ./partition { Partition }
import ./region
import ./survey

const loops = """
  benchmark a 0
  level a b 0
  level b c 0
  level c d 0
  level d b 0.00000000004
  level d a 0.00000000002
  """

test "threads that run at once settle and leave no mail, however they're scheduled" {
  network = survey.parse(loops)
  regions = region.divide(network, Partition.new(network, 3), network.carried_heights(), 1)
  workers = simulate(only: [], () => run(worker.for_regions(regions, 1000)))
  expect workers.all(one => one.region.is_within_tolerance())
  expect workers.all(one => one.tally.letters_received > 0)
  expect workers.sum(one => one.tally.letters_sent - one.tally.letters_received) == 0
}
