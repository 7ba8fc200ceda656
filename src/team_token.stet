// Ties a team to the Ring that Safra's proof is about.
part of adjustment

spec fn is_view_of(ring: Ring, workers: [Worker], mail: [Envelope]) -> Bool {
  ring.stations.size == workers.size
    and ring.stamps < workers.size
    and ring.in_transit == letter_count(mail)
    and (every one in mail {
      if one.message is :token(token) { token == ring.token and one.to == ring.stamps }
    })
    and every number, one in workers {
      one.number == number
        and one.count == workers.size
        and one.station == ring.stations[number]
        and (ring.is_busy[number] or one.is_idle())
        and if one.token is some(token) { token == ring.token and number == ring.stamps }
    }
}

spec fn is_at_start(one: Worker, number: Int, count: Int) -> Bool {
  one.number == number
    and one.count == count
    and not one.has_stopped
    and one.station == safra.Station.new()
    and if number == 0 { one.token == safra.Token.new() } else { one.token is none }
}

// Makes the events of a worker's turn happen in the ring, and returns whether it announced quiet.
fn follow_turn(
  edit ring: Ring,
  number: Size,
  letters: Size,
  is_idle: Bool,
  passes_token: Bool,
) -> Bool {
  proved require number < ring.stations.size
  proved require letters == 0 or ring.is_busy[number]
  proved require if passes_token { is_idle and ring.stamps == number }

  send_all(edit ring, number, letters)
  if is_idle { ring.fall_idle(number) }
  if not passes_token { return false }
  ring.pass_token()
  ring.stamps == ring.stations.size and ring.end_lap()
}

fn send_all(edit ring: Ring, from: Size, letters: Size) {
  proved require from < ring.stations.size
  proved require letters == 0 or ring.is_busy[from]
  claim ring.in_transit == old ring.in_transit + letters
  claim every at, station in old ring.stations {
    ring.stations[at].is_black == station.is_black
      and ring.stations[at].balance == station.balance + if at == from { letters } else { 0 }
  }

  for _ in 0..letters { ring.send(from) }
}
