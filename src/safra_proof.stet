// Proves that the stations' rules never announce quiet too early. A Ring is a view of all threads
// at once, which the program never has. Its methods are the events that can happen, in any order,
// and each has to keep its claims. src/team.stet proves that the real workers cause only these.
part of safra

pub type Ring {
  pub readonly stations: List<Station>,
  pub readonly is_busy: List<Bool>,
  pub readonly in_transit: Size = 0,
  pub readonly token: Token = Token.new(),
  pub readonly stamps: Size = 0,  // The stations before this one have stamped the token.
}
  claim @is_busy.size == @stations.size and @stamps <= @stations.size
  claim @in_transit == total_balance(@stations)
  // Either the token tells the truth about the stations behind it, or it's bound to be rejected.
  claim (@token.balance == total_balance(@stations[..@stamps])
      and every at in 0..@stamps { not @is_busy[at] })
    or @token.balance + total_balance(@stations[@stamps..]) > 0
    or (any at in @stamps..@stations.size { @stations[at].is_black })
    or @token.is_black

spec fn total_balance(stations: [Station]) -> Int { stations.sum(station => station.balance) }

pub fn Ring.new(count: Size) -> Ring {
  Ring { stations: List.filled(count, Station.new()), is_busy: List.filled(count, true) }
}

pub fn Ring.send(edit self, from: Size) {
  proved require from < @stations.size, @is_busy[from]

  @stations[from].count_sent()
  @in_transit += 1
}

pub fn Ring.deliver(edit self, to: Size) {
  proved require to < @stations.size, @in_transit > 0

  @stations[to].count_received()
  @in_transit -= 1
  @is_busy[to] = true
}

pub fn Ring.fall_idle(edit self, thread: Size) { @is_busy[thread] = false }

pub fn Ring.pass_token(edit self) {
  proved require @stamps < @stations.size, not @is_busy[@stamps]

  @token = @stations[@stamps].stamp(@token)
  @stamps += 1
}

// Returns whether the token showed that all is quiet.
pub fn Ring.end_lap(edit self) -> Bool {
  proved require @stamps == @stations.size
  claim if result {
    @in_transit == 0 and every is_busy in @is_busy { not is_busy }
  }

  @stamps = 0
  replace(edit @token, Token.new()).shows_quiet()
}

// Once all is quiet, the token shows it by the end of the second lap after this one.
pub fn Ring.announces_quiet(take self) -> Bool {
  proved require @in_transit == 0, every is_busy in @is_busy { not is_busy }
  claim result

  @finish_lap() or @finish_lap() or @finish_lap()
}

fn Ring.finish_lap(edit self) -> Bool {
  proved require @in_transit == 0, every is_busy in @is_busy { not is_busy }
  claim @stamps == 0 and @token == Token.new()
  claim if old @stamps == 0 { are_white(@stations) }
  claim if old @stamps == 0 and old @token == Token.new() and are_white(old @stations) { result }

  while @stamps < @stations.size {
    invariant if old @stamps == 0 { are_white(@stations[..@stamps]) }
    invariant if old @stamps == 0 and old @token == Token.new() and are_white(old @stations) {
      are_white(@stations)
        and not @token.is_black
        and @token.balance == total_balance(@stations[..@stamps])
    }

    @pass_token()
  }

  @end_lap()
}

spec fn are_white(stations: [Station]) -> Bool {
  every station in stations { not station.is_black }
}
