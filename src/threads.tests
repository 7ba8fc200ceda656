import ./fixtures { workers_of }
import ./survey

const loops = """
  benchmark a 0
  level a b 0
  level b c 0
  level c d 0
  level d b 0.00000000004
  level d a 0.00000000002
  """

test "threads that run at once settle and leave no mail, however they're scheduled" {
  hired = workers_of(survey.parse(loops).network, 3, 1000)
  workers = simulate(only: [], () => run(3, thread => hired[thread]))
  members = workers.flat_map(one => one.members)
  expect members.all(member => member.imbalance.abs() <= member.weight)
  expect workers.all(one => one.tally.letters_received > 0)
  expect workers.sum(one => one.tally.letters_sent - one.tally.letters_received) == 0
}
