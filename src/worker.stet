// What one thread does with its mail and its turns. It uses no port, so a test can run workers in
// any order and hold their mail back.
import ./ledger { Correction, Letter, Member, mailed_to, total_for }
import ./partition { Address }
import ./region { Region }
import ./safra { Station, Token }

pub type Message = corrections(List<Correction>) | token(Token) | stop
pub data Envelope { to: Size, message: Message }

pub data Tally {
  adjustments: Size = 0,
  corrections_sent: Size = 0,
  letters_sent: Size = 0,
  letters_received: Size = 0,
  laps: Size = 0,
}

pub type Worker {
  number: Size,
  count: Size,
  limit: Size,
  pub readonly region: Region,
  station: Station = Station.new(),
  token: Token?,
  pub readonly tally: Tally = Tally {},
  pub readonly has_stopped: Bool = false,
}
  // Between turns, no correction waits in the outbox, where the token couldn't see it.
  claim @region.ledger.owes_nothing()

// Returns the total of the corrections in some mail that are for one address.
pub spec fn carried_to(mail: [Envelope], at: Address) -> Int {
  mail.sum(one => if one.to == at.region { one.message.total_for(at.slot) } else { 0 })
}

pub spec fn Message.total_for(self, slot: Int) -> Int {
  if self is :corrections(corrections) { total_for(corrections, slot) } else { 0 }
}

// What a worker hands in when it has stopped.
pub data Finished { members: List<Member>, tally: Tally }

// Makes one of `count` workers, which will make at most `limit` adjustments.
pub fn Worker.new(take region: Region, number: Size, count: Size, limit: Size) -> Worker {
  proved require region.ledger.owes_nothing()

  Worker { number, count, limit, region, token: if number == 0 { Token.new() } else { none } }
}

pub fn Worker.finish(take self) -> Finished {
  Worker { region, tally, .. } = take self
  Finished { members: region.close(), tally }
}

fn Worker.is_at_limit(self) -> Bool { @tally.adjustments >= @limit }

// A worker at its limit stays idle. It still takes in mail and passes the token, so that run ends
// just as a settled one does, with its mail drained.
pub fn Worker.is_idle(self) -> Bool { @is_at_limit() or @region.is_within_tolerance() }

pub fn Worker.receive(edit self, take message: Message) {
  claim every at: Address {
    (old @region.ledger).net_sent(at) - @region.ledger.net_sent(at)
      == if at.region == @region.ledger.charter.region { message.total_for(at.slot) } else { 0 }
  }

  match take message {
    :corrections(corrections) => {
      @station.count_received()
      @tally.letters_received += 1
      @region.receive(corrections)
    }
    :token(token) => @token = token
    :stop => @has_stopped = true
  }
}

// A longer turn merges more corrections into each letter, and a shorter one keeps neighbors from
// working on stale heights.
pub fn Worker.turn_length(self) -> Size { (@region.size() / 12).clamp(64, 1024) }

// Makes up to `most` adjustments, and returns the mail to send. If the worker is then idle, it has
// nothing more to do until it receives something.
pub fn Worker.take_turn(edit self, most: Size) -> List<Envelope> {
  claim every at: Address {
    @region.ledger.net_sent(at) == (old @region.ledger).net_sent(at) + carried_to(result, at)
  }

  @tally.adjustments += @region.adjust(min(most, @limit - @tally.adjustments))
  var mail = seal(@region.take_letters(), edit @station, edit @tally)
  if @is_idle() and @token.take() is some(token) { mail.append(@pass_on(token)) }
  mail
}

// Puts each letter in an envelope, and counts it as sent.
fn seal(take letters: List<Letter>, edit station: Station, edit tally: Tally) -> List<Envelope> {
  claim every at: Address { carried_to(result, at) == mailed_to(letters, at) }

  var mail = List<Envelope>()
  for done, letter in take letters {
    invariant every at: Address { carried_to(mail, at) == mailed_to((old letters)[..done], at) }

    station.count_sent()
    tally.letters_sent += 1
    tally.corrections_sent += letter.corrections.size
    mail.push(Envelope { to: letter.to, message: :corrections(letter.corrections) })
  }

  mail
}

fn Worker.pass_on(edit self, token: Token) -> List<Envelope> {
  claim every at: Address { carried_to(result, at) == 0 }

  stamped = @station.stamp(token)
  if @number + 1 < @count {
    return [Envelope { to: @number + 1, message: :token(stamped) }]
  }

  @tally.laps += 1
  if stamped.shows_quiet() {
    return List.filled_by(@count, to => Envelope { to, message: :stop })
  }

  [Envelope { to: 0, message: :token(Token.new()) }]
}
