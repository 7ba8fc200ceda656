// The terms and lemmas for a team's claim that its books balance.
part of adjustment

spec fn Job.charter(self, region: Int) -> Charter {
  Charter { measurements: @network.measurements, partition: @partition, start: @start, region }
}

spec fn ledgers_of(workers: [Worker]) -> [Ledger] { workers.map(one => one.region.ledger) }

// There's a ledger for each region, and their outboxes are empty.
spec fn cover(ledgers: [Ledger], job: Job) -> Bool {
  job.partition.divides(job.network)
    and job.start.size == job.network.markers.size
    and ledgers.size == job.partition.members.size
    and every number, one in ledgers { one.charter == job.charter(number) and one.owes_nothing() }
}

spec fn is_fresh(one: Ledger, job: Job, number: Int) -> Bool {
  one.charter == job.charter(number)
    and one.heights == job.start
    and one.sent.is_empty()
    and one.received.is_empty()
}

spec fn member_at(ledgers: [Ledger], at: Address) -> Member? {
  if at.region >= ledgers.size { return none }
  members = ledgers[at.region].members
  if at.slot < members.size { members[at.slot] } else { none }
}

spec fn height_of(ledgers: [Ledger], job: Job, marker: Int) -> Picometers {
  if not 0 <= marker < min(job.start.size, job.partition.addresses.size) { return 0 }
  if job.partition.addresses[marker] is some(at) and member_at(ledgers, at) is some(member) {
    return member.height
  }

  job.start[marker]
}

spec fn heights_of(ledgers: [Ledger], job: Job) -> [Picometers] {
  opaque

  claim result.size == job.start.size
  claim every marker, height in result { height == height_of(ledgers, job, marker) }

  range_list(0, job.start.size).map(marker => height_of(ledgers, job, marker))
}

proof fn fresh_books_balance(ledgers: [Ledger], job: Job) {
  require cover(ledgers, job), every number, one in ledgers { is_fresh(one, job, number) }
  claim books_balance(ledgers, [], job)

  prove heights_of(ledgers, job) == job.start
}

// One ledger has changed, and the mail has gained just what it says.
proof fn books_stay_balanced(
  were: [Ledger],
  had: [Envelope],
  ledgers: [Ledger],
  mail: [Envelope],
  job: Job,
  number: Int,
) {
  require cover(were, job), cover(ledgers, job), books_balance(were, had, job)
  require 0 <= number < ledgers.size
  require every other, one in ledgers { other == number or identical(one, were[other]) }

  spec (before, after) = (were[number], ledgers[number])

  require every at: Address {
    carried_to(mail, at) - carried_to(had, at) == after.net_sent(at) - before.net_sent(at)
  }

  claim books_balance(ledgers, mail, job)

  (all, earlier, later) =
    (job.network.measurements, heights_of(were, job), heights_of(ledgers, job))
  prove every marker in 0..job.start.size {
    later[marker] - earlier[marker] == after.heights[marker] - before.heights[marker]
  }

  prove every marker, address in job.partition.addresses {
    if address is some(at) {
      member_at(ledgers, at) is some(member)
        and member.imbalance + carried_to(mail, at) == imbalance_at(all, later, marker)
    }
  } by {
    same_moves_shift_alike(all, earlier, later, before.heights, after.heights, marker)
  }
}

// The books still balance once the first `count` ledgers have booked their last steps.
proof fn closed_books_balance(
  open: [Ledger],
  closed: [Ledger],
  mail: [Envelope],
  job: Job,
  count: Int,
) {
  require cover(open, job), cover(closed, job), books_balance(open, mail, job)
  require every number, one in closed { one.has_mailed_the_same_as(open[number]) }
  require 0 <= count <= open.size
  decreases count
  claim books_balance(closed[..count] + open[count..], mail, job)

  if count > 0 {
    last = count - 1
    closed_books_balance(open, closed, mail, job, last)
    books_stay_balanced(
      closed[..last] + open[last..],
      mail,
      closed[..count] + open[count..],
      mail,
      job,
      last,
    )
  }
}

spec fn is_gathered(height: Int, imbalance: Int, marker: Int, workers: [Finished]) -> Bool {
  any one in workers {
    any member in one.members {
      member.marker == marker and member.height == height and member.imbalance == imbalance
    }
  }
}

// The books have a member's values for each marker, or its start if it's no worker's.
spec fn are_gathered(books: Books, start: [Picometers], workers: [Finished]) -> Bool {
  books.heights.size == start.size
    and books.imbalances.size == start.size
    and (every marker, height in books.heights {
      (height == start[marker] and books.imbalances[marker] == 0)
        or is_gathered(height, books.imbalances[marker], marker, workers)
    })
    and every one in workers {
      every member in one.members {
        member.marker < start.size
          and is_gathered(
            books.heights[member.marker],
            books.imbalances[member.marker],
            member.marker,
            workers,
          )
      }
    }
}

proof fn gathered_books_are_right(books: Books, workers: [Finished], mail: [Envelope], job: Job) {
  spec closed = workers.map(one => one.ledger)

  require cover(closed, job), books_balance(closed, mail, job), letter_count(mail) == 0
  require are_gathered(books, job.start, workers), books.letters_in_transit == 0

  claim if benchmarks_are_kept(job.network, job.start) { are_right(job.network, books) }

  prove every at: Address { carried_to(mail, at) == 0 }
  prove every number, one in workers {
    every slot, member in one.members {
      member.marker < job.start.size
        and job.partition.addresses[member.marker] is some(at)
        and at.region == number
        and at.slot == slot
    }
  }

  prove every marker, address in job.partition.addresses {
    if address is some(at) {
      member_at(closed, at) is some(member)
        and books.heights[marker] == member.height
        and books.imbalances[marker] == member.imbalance
    } else {
      books.heights[marker] == job.start[marker] and books.imbalances[marker] == 0
    }
  }
}
