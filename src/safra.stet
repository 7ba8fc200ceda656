// Safra's algorithm, which detects that every thread is idle and no letter is in transit (EWD 998).
//
// A new token starts at the first station. Each station stamps it once its thread is idle, and
// passes it on. After the last stamp it either shows that all is quiet, or a new one starts.
part safra_proof

// `balance` is the letters that a thread has sent less those that it has received. A station is
// black if it has received one since its last stamp.
pub type Station { pub readonly balance: Int = 0, pub readonly is_black: Bool = false }

// Holds the sum of the balances that were stamped on it, and whether any station was black.
pub type Token { pub readonly balance: Int = 0, pub readonly is_black: Bool = false }

pub fn Station.new() -> Station { Station {} }

pub fn Token.new() -> Token { Token {} }

pub fn Station.count_sent(edit self) { @balance += 1 }

pub fn Station.count_received(edit self) {
  @balance -= 1
  @is_black = true
}

pub fn Station.stamp(edit self, token: Token) -> Token {
  was_black = replace(edit @is_black, false)
  Token { balance: token.balance + @balance, is_black: token.is_black or was_black }
}

// This is for a token that every station has stamped.
pub fn Token.shows_quiet(self) -> Bool { @balance == 0 and not @is_black }
