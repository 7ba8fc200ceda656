// What one thread does with its mail and its turns. It uses no port, so a test can run workers in
// any order and hold their mail back.
import ./ledger { Correction, Member }
import ./region { Region }
import ./safra { Station, Token }

pub type Message = corrections(List<Correction>) | token(Token) | stop
pub data Envelope { to: Size, message: Message }

pub data Tally {
  adjustments: Size = 0,
  corrections_sent: Size = 0,
  letters_sent: Size = 0,
  letters_received: Size = 0,
  laps: Size = 0,
}

pub type Worker {
  number: Size,
  count: Size,
  limit: Size,
  region: Region,
  station: Station = Station.new(),
  token: Token?,
  pub readonly tally: Tally = Tally {},
  pub readonly has_stopped: Bool = false,
}

// What a worker hands in when it has stopped.
pub data Finished { members: List<Member>, tally: Tally }

// Makes one of `count` workers, which will make at most `limit` adjustments.
pub fn Worker.new(take region: Region, number: Size, count: Size, limit: Size) -> Worker {
  Worker { number, count, limit, region, token: if number == 0 { Token.new() } else { none } }
}

pub fn Worker.finish(take self) -> Finished {
  Worker { region, tally, .. } = take self
  Finished { members: region.close(), tally }
}

fn Worker.is_at_limit(self) -> Bool { @tally.adjustments >= @limit }

// A worker at its limit stays idle. It still takes in mail and passes the token, so that run ends
// just as a settled one does, with its mail drained.
pub fn Worker.is_idle(self) -> Bool { @is_at_limit() or @region.is_within_tolerance() }

pub fn Worker.receive(edit self, take message: Message) {
  match take message {
    :corrections(corrections) => {
      @station.count_received()
      @tally.letters_received += 1
      @region.receive(corrections)
    }
    :token(token) => @token = token
    :stop => @has_stopped = true
  }
}

// A longer turn merges more corrections into each letter, and a shorter one keeps neighbors from
// working on stale heights.
pub fn Worker.turn_length(self) -> Size { (@region.size() / 12).clamp(64, 1024) }

// Makes up to `most` adjustments, and returns the mail to send. If the worker is then idle, it has
// nothing more to do until it receives something.
pub fn Worker.take_turn(edit self, most: Size) -> List<Envelope> {
  @tally.adjustments += @region.adjust(min(most, @limit - @tally.adjustments))

  // The outbox is emptied before the token leaves, since the token can't see what's in it.
  var mail = List<Envelope>()
  for letter in take @region.take_letters() {
    @station.count_sent()
    @tally.letters_sent += 1
    @tally.corrections_sent += letter.corrections.size
    mail.push(Envelope { to: letter.to, message: :corrections(letter.corrections) })
  }

  if @is_idle() and @token.take() is some(token) { mail.append(@pass_on(token)) }
  mail
}

fn Worker.pass_on(edit self, token: Token) -> List<Envelope> {
  stamped = @station.stamp(token)
  if @number + 1 < @count {
    return [Envelope { to: @number + 1, message: :token(stamped) }]
  }

  @tally.laps += 1
  if stamped.shows_quiet() {
    return List.filled_by(@count, to => Envelope { to, message: :stop })
  }

  [Envelope { to: 0, message: :token(Token.new()) }]
}
