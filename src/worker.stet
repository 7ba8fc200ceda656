// What one thread does with its mail and its turns. It uses no port, so a test can run workers in
// any order and hold their mail back.
import ./ledger { Correction, Ledger, Letter, Member, mailed_to, total_for }
import ./partition { Address }
import ./region { Region }
import ./safra { Station, Token }

pub type Message = corrections(List<Correction>) | token(Token) | stop
pub data Envelope { to: Size, message: Message }

pub data Tally {
  adjustments: Size = 0,
  corrections_sent: Size = 0,
  letters_sent: Size = 0,
  letters_received: Size = 0,
  laps: Size = 0,
}

pub type Worker {
  pub readonly number: Size,
  pub readonly count: Size,
  limit: Size,
  pub readonly region: Region,
  pub readonly station: Station = Station.new(),
  pub readonly token: Token?,
  pub readonly tally: Tally = Tally {},
  pub readonly has_stopped: Bool = false,
}
  // Between turns, no correction waits in the outbox, where the token couldn't see it.
  claim @region.ledger.owes_nothing()
  claim @station.balance == @tally.letters_sent - @tally.letters_received
  claim @tally.adjustments <= @limit

pub spec fn letter_count(mail: [Envelope]) -> Int {
  mail.count(one => one.message is :corrections(_))
}

pub spec fn token_count(mail: [Envelope]) -> Int { mail.count(one => one.message is :token(_)) }

// Returns the total of the corrections in some mail that are for one address.
pub spec fn carried_to(mail: [Envelope], at: Address) -> Int {
  mail.sum(one => if one.to == at.region { one.message.total_for(at.slot) } else { 0 })
}

pub spec fn Message.total_for(self, slot: Int) -> Int {
  if self is :corrections(corrections) { total_for(corrections, slot) } else { 0 }
}

// What a worker hands in when it has stopped.
pub type Finished {
  pub readonly members: List<Member>,
  pub readonly tally: Tally,
  pub readonly ledger: ProofOnly<Ledger>,
}
  claim @members == @ledger.members

// Makes one of `count` workers, which will make at most `limit` adjustments.
pub fn Worker.new(take region: Region, number: Size, count: Size, limit: Size) -> Worker {
  proved require region.ledger.owes_nothing()

  Worker { number, count, limit, region, token: if number == 0 { Token.new() } else { none } }
}

pub fn Worker.finish(take self) -> Finished {
  claim result.tally == @tally and result.ledger.has_mailed_the_same_as(@region.ledger)

  Worker { region, tally, .. } = take self
  closed = region.close()
  Finished { ledger: proof_only(closed), members: closed.into_members(), tally }
}

fn Worker.is_at_limit(self) -> Bool { @tally.adjustments >= @limit }

// A worker at its limit stays idle. It still takes in mail and passes the token, so that run ends
// just as a settled one does, with its mail drained.
pub fn Worker.is_idle(self) -> Bool {
  claim if result { @tally.adjustments == @limit or @region.may_rest() }

  @is_at_limit() or @region.is_within_tolerance()
}

pub fn Worker.receive(edit self, take message: Message) {
  claim every at: Address {
    (old @region.ledger).net_sent(at) - @region.ledger.net_sent(at)
      == if at.region == @region.ledger.charter.region { message.total_for(at.slot) } else { 0 }
  }

  match take message {
    :corrections(corrections) => {
      @station.count_received()
      @tally.letters_received += 1
      @region.receive(corrections)
    }
    :token(token) => @token = token
    :stop => @has_stopped = true
  }
}

// A longer turn merges more corrections into each letter, and a shorter one keeps neighbors from
// working on stale heights.
pub fn Worker.turn_length(self) -> Size { (@region.size() / 12).clamp(64, 1024) }

// Makes up to `most` adjustments, and returns the mail to send. If the worker is then idle, it has
// nothing more to do until it receives something.
pub fn Worker.take_turn(edit self, most: Size) -> List<Envelope> {
  claim every at: Address {
    @region.ledger.net_sent(at) == (old @region.ledger).net_sent(at) + carried_to(result, at)
  }

  claim if (old self).is_idle() { @is_idle() and letter_count(result) == 0 }
  claim @station.balance == old @station.balance + letter_count(result)

  // It stamps the token and passes it on if it has it and is now idle, and never otherwise.
  claim if @is_idle() and old @token is some(token) {
    @token is none
      and not @station.is_black
      and passes_on(
        result,
        token.balance + @station.balance,
        token.is_black or old @station.is_black,
        @number,
        @count,
      )
  } else {
    @token == old @token and @station.is_black == old @station.is_black and are_letters(result)
  }

  @tally.adjustments += @region.adjust(min(most, @limit - @tally.adjustments))
  var mail = seal(@region.take_letters(), edit @station, edit @tally)
  if @is_idle() and @token.take() is some(token) { mail.append(@pass_on(token)) }
  mail
}

pub spec fn are_letters(mail: [Envelope]) -> Bool {
  every one in mail { one.message is :corrections(_) }
}

// Says that besides letters, the mail has just what should follow a token with these stamps.
spec fn passes_on(mail: [Envelope], balance: Int, is_black: Bool, number: Int, count: Int) -> Bool {
  is_last = number + 1 >= count
  is_over = is_last and balance == 0 and not is_black
  token_count(mail) == Int(not is_over)
    and (if is_over {
      every to in 0..count { tells_to_stop(mail, to) }
    })
    and every one in mail {
      match one.message {
        :corrections(_) => true
        :token(next) if is_last => one.to == 0 and next == Token.new()
        :token(next) =>
          one.to == number + 1 and next.balance == balance and next.is_black == is_black
        :stop => is_over
      }
    }
}

pub spec fn tells_to_stop(mail: [Envelope], to: Int) -> Bool {
  any one in mail { one.to == to and one.message is :stop }
}

// Puts each letter in an envelope, and counts it as sent.
fn seal(take letters: List<Letter>, edit station: Station, edit tally: Tally) -> List<Envelope> {
  claim are_letters(result) and letter_count(result) == letters.size
  claim station.balance == old station.balance + letters.size
  claim tally.letters_sent == old tally.letters_sent + letters.size
  claim every at: Address { carried_to(result, at) == mailed_to(letters, at) }

  var mail = List<Envelope>()
  for done, letter in take letters {
    invariant every at: Address { carried_to(mail, at) == mailed_to((old letters)[..done], at) }

    station.count_sent()
    tally.letters_sent += 1
    tally.corrections_sent += letter.corrections.size
    mail.push(Envelope { to: letter.to, message: :corrections(letter.corrections) })
  }

  mail
}

fn Worker.pass_on(edit self, token: Token) -> List<Envelope> {
  claim passes_on(
    result,
    token.balance + @station.balance,
    token.is_black or old @station.is_black,
    @number,
    @count,
  )
  claim letter_count(result) == 0
  claim every at: Address { carried_to(result, at) == 0 }

  stamped = @station.stamp(token)
  if @number + 1 < @count {
    return [Envelope { to: @number + 1, message: :token(stamped) }]
  }

  @tally.laps += 1
  if stamped.shows_quiet() {
    return List.filled_by(@count, to => Envelope { to, message: :stop })
  }

  [Envelope { to: 0, message: :token(Token.new()) }]
}
