// Proves what the real workers do together. A Team holds all of them and the mail between them,
// which no thread ever does. Its methods are the two things that a thread does with its worker, so
// its claims hold however turns interleave, and however late and out of order the mail is.
//
// It takes for granted that each envelope is delivered at most once, and to the worker it's for.
part of adjustment

pub type Team {
  pub readonly workers: List<Worker>,
  pub readonly mail: List<Envelope> = [],
  job: ProofOnly<Job>,
}
  claim are_hired_for(@workers, @job)
  // No correction is lost or counted twice.
  claim books_balance(@workers, @mail, @job)

spec data Job { network: Network, partition: Partition, start: List<Picometers> }

// Each imbalance, with the corrections that are on their way to it, is what the measurements give
// for the heights that all the workers have now.
spec fn books_balance(workers: [Worker], mail: [Envelope], job: Job) -> Bool {
  opaque
  every marker, address in job.partition.addresses {
    if address is some(at) {
      member_at(workers, at) is some(member)
        and member.imbalance + carried_to(mail, at)
          == imbalance_at(job.network.measurements, heights_of(workers, job), marker)
    }
  }
}

pub fn Team.new(network: Network, start: [Picometers], settings: Settings) -> Team {
  require start.size == network.markers.size
  claim result.job.network == network and result.job.start == start

  partition = Partition.new(network, settings.threads)
  spec job = Job { network, partition, start }
  var workers = List<Worker>()
  for number in 0..partition.members.size {
    invariant workers.size == number and every at, one in workers { is_fresh(one, job, at) }

    workers.push(hire(network, partition, start, settings, number))
  }

  proof fresh_books_balance(workers, job)
  Team { workers, job: proof_only(job) }
}

pub fn Team.take_turn(edit self, number: Size, most: Size) {
  sent = @workers[number].take_turn(most)
  @mail.append(sent)
  proof books_stay_balanced(old @workers, old @mail, @workers, @mail, @job, number)
}

pub fn Team.deliver(edit self, index: Size) {
  envelope = @mail.remove(index)
  @workers[envelope.to].receive(copy envelope.message)
  proof books_stay_balanced(old @workers, old @mail, @workers, @mail, @job, envelope.to)
}
