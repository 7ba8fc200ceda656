// Proves what the real workers do together. A Team holds all of them and the mail between them,
// which no thread ever does. Its methods are the two things that a thread does with its worker, so
// its claims hold however turns interleave, and however late and out of order the mail is.
//
// It takes for granted that each envelope is delivered at most once, and to the worker it's for.
part of adjustment

pub type Team {
  pub readonly workers: List<Worker>,
  pub readonly mail: List<Envelope> = [],
  ring: Ring,
  is_over: Bool = false,  // The token has shown that all is quiet.
  job: ProofOnly<Job>,
}
  claim cover(ledgers_of(@workers), @job)
  // No correction is lost or counted twice.
  claim books_balance(ledgers_of(@workers), @mail, @job)
  // Nobody stops, or is told to, while a worker is busy or a letter is in transit.
  claim every number, one in @workers {
    @is_over == (one.has_stopped or tells_to_stop(@mail, number))
  }
  claim if @is_over {
    letter_count(@mail) == 0 and every one in @workers { one.is_idle() }
  }
  // Until then, the token is never lost or doubled.
  claim token_count(@mail) + @workers.count(one => one.token is not none) == Int(not @is_over)
  claim is_view_of(@ring, @workers, @mail)

spec data Job { network: Network, partition: Partition, start: List<Picometers> }

// Each imbalance, with the corrections that are on their way to it, is what the measurements give
// for the heights that all the workers have now.
spec fn books_balance(ledgers: [Ledger], mail: [Envelope], job: Job) -> Bool {
  opaque
  every marker, address in job.partition.addresses {
    if address is some(at) {
      member_at(ledgers, at) is some(member)
        and member.imbalance + carried_to(mail, at)
          == imbalance_at(job.network.measurements, heights_of(ledgers, job), marker)
    }
  }
}

pub fn Team.new(network: Network, start: [Picometers], settings: Settings) -> Team {
  require start.size == network.markers.size
  claim result.job.network == network and result.job.start == start

  partition = Partition.new(network, settings.threads)
  spec job = Job { network, partition, start }
  var workers = List<Worker>()
  for number in 0..partition.members.size {
    invariant workers.size == number
      and every at, one in workers { is_fresh(one.region.ledger, job, at) }
    invariant every at, one in workers { is_at_start(one, at, partition.members.size) }
    invariant workers.count(one => one.token is not none) == min(number, 1)

    workers.push(hire(network, partition, start, settings, number))
  }

  proof fresh_books_balance(ledgers_of(workers), job)
  Team { ring: Ring.new(workers.size), workers, job: proof_only(job) }
}

pub fn Team.take_turn(edit self, number: Size, most: Size) {
  require number < @workers.size

  prove if @workers[number].token is not none { token_count(@mail) == 0 and not @is_over }
  prove if @workers[number].token is not none {
    every one in @mail { one.message is not :token(_) }
  }

  sent = @workers[number].take_turn(most)
  letters = sent.count(one => one.message is :corrections(_))
  if follow_turn(edit @ring, number, letters, @workers[number].is_idle(), letters < sent.size) {
    @is_over = true
  }

  @mail.extend(sent)
  prove every to in 0..@workers.size { tells_to_stop(sent, to) == (@is_over and not old @is_over) }
  prove every to in 0..@workers.size {
    tells_to_stop(@mail, to) == (tells_to_stop(old @mail, to) or tells_to_stop(sent, to))
  }

  proof books_stay_balanced(
    ledgers_of(old @workers),
    old @mail,
    ledgers_of(@workers),
    @mail,
    @job,
    number,
  )
}

pub fn Team.deliver(edit self, index: Size) {
  envelope = @mail.remove(index)
  @workers[envelope.to].receive(copy envelope.message)
  if envelope.message is :corrections(_) { @ring.deliver(envelope.to) }
  proof books_stay_balanced(
    ledgers_of(old @workers),
    old @mail,
    ledgers_of(@workers),
    @mail,
    @job,
    envelope.to,
  )
}

// Ends the run as `run` does. The books then pass `judge`.
pub fn Team.finish(take self, take start: List<Picometers>) -> Books {
  proved require start == @job.start, any one in @workers { one.has_stopped }
  claim result.heights.size == start.size
  claim if benchmarks_are_kept(@job.network, start) { are_right(@job.network, result) }

  var finished = List<Finished>()
  for number, one in @workers {
    invariant finished.size == number
    invariant finished.sum(done => done.tally.letters_sent - done.tally.letters_received)
      == @ring.stations[..number].sum(station => station.balance)

    finished.push(one.finish())
  }

  spec (handed_in, closed) = (finished, finished.map(one => one.ledger))
  prove books_balance(closed, @mail, @job) by {
    closed_books_balance(ledgers_of(@workers), closed, @mail, @job, closed.size)
  }

  books = gather_books(start, finished)
  proof gathered_books_are_right(books, handed_in, @mail, @job)
  books
}
