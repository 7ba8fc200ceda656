// The terms and lemmas for a team's claim that its books balance.
part of adjustment

spec fn Job.charter(self, region: Int) -> Charter {
  Charter { measurements: @network.measurements, partition: @partition, start: @start, region }
}

spec fn are_hired_for(workers: [Worker], job: Job) -> Bool {
  job.partition.divides(job.network)
    and job.start.size == job.network.markers.size
    and workers.size == job.partition.members.size
    and every number, one in workers { one.region.ledger.charter == job.charter(number) }
}

spec fn is_fresh(one: Worker, job: Job, number: Int) -> Bool {
  ledger = one.region.ledger
  ledger.charter == job.charter(number)
    and ledger.heights == job.start
    and ledger.sent.is_empty()
    and ledger.received.is_empty()
}

spec fn member_at(workers: [Worker], at: Address) -> Member? {
  if at.region >= workers.size { return none }
  members = workers[at.region].region.ledger.members
  if at.slot < members.size { members[at.slot] } else { none }
}

spec fn height_of(workers: [Worker], job: Job, marker: Int) -> Picometers {
  if not 0 <= marker < min(job.start.size, job.partition.addresses.size) { return 0 }
  if job.partition.addresses[marker] is some(at) and member_at(workers, at) is some(member) {
    return member.height
  }

  job.start[marker]
}

spec fn heights_of(workers: [Worker], job: Job) -> [Picometers] {
  opaque

  claim result.size == job.start.size
  claim every marker, height in result { height == height_of(workers, job, marker) }

  range_list(0, job.start.size).map(marker => height_of(workers, job, marker))
}

proof fn fresh_books_balance(workers: [Worker], job: Job) {
  require are_hired_for(workers, job), every number, one in workers { is_fresh(one, job, number) }
  claim books_balance(workers, [], job)

  prove heights_of(workers, job) == job.start
}

// One worker has changed, and the mail has gained just what its ledger says.
proof fn books_stay_balanced(
  were: [Worker],
  had: [Envelope],
  workers: [Worker],
  mail: [Envelope],
  job: Job,
  number: Int,
) {
  require are_hired_for(were, job), are_hired_for(workers, job), books_balance(were, had, job)
  require 0 <= number < workers.size
  require every other, one in workers { other == number or identical(one, were[other]) }

  spec (before, after) = (were[number].region.ledger, workers[number].region.ledger)

  require every at: Address {
    carried_to(mail, at) - carried_to(had, at) == after.net_sent(at) - before.net_sent(at)
  }

  claim books_balance(workers, mail, job)

  prove every marker in 0..job.start.size {
    heights_of(workers, job)[marker] - heights_of(were, job)[marker]
      == after.heights[marker] - before.heights[marker]
  }

  prove every marker, address in job.partition.addresses {
    if address is some(at) {
      member_at(workers, at) is some(member)
        and member.imbalance + carried_to(mail, at)
          == imbalance_at(job.network.measurements, heights_of(workers, job), marker)
    }
  } by {
    same_moves_shift_alike(
      job.network.measurements,
      heights_of(were, job),
      heights_of(workers, job),
      before.heights,
      after.heights,
      marker,
    )
  }
}
