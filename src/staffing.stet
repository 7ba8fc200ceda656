// Decides how many threads a network gets by default. It can make a run slow, but not wrong.
//
// Markers that are held together far more tightly than to the rest only move as one, by steps that
// overshoot together. A thread's border damps those steps. So where an error has to cross a border
// through many such knots, several threads can take 20 times as long as one.
//
// The constants were measured on dikes, grids, hubs and nodes of 2 to 64 markers.
import ./network { Network }

// With fewer markers than this, a thread spends longer waiting for mail than it saves.
const fewest_markers_per_thread = 250

// A leg is slack if it has under one part in this many of a free marker's weight.
const slack_weight_ratio = 20

// A network is uneven if over one leg in this many is slack.
const legs_per_slack_leg = 20

// A network's reach is the most legs that a marker is from a benchmark. Errors end at benchmarks,
// so a stretch that's this many reaches long hardly depends on its neighbors.
const fewest_reaches_per_thread = 8

// Work goes by markers times reach. This is about a second of it, which is what the mail may take
// to settle a knot that a border cuts.
const least_work_per_thread = 200_000

fn is_uneven(network: Network) -> Bool {
  weights = network.weights()
  slack_legs = network.measurements.count(leg => [leg.from, leg.to].any(end => {
    weights[end] > slack_weight_ratio * i128(leg.weight) and network.markers[end].is_free()
  }))

  slack_legs * legs_per_slack_leg > network.measurements.size
}

// Returns how many legs lead to the marker that's farthest from any start.
fn legs_to_farthest(network: Network, is_start: fn(Size) -> Bool) -> Size {
  var is_reached = List.filled_by(network.markers.size, is_start)
  var waiting = Deque<(Size, Size)>(), farthest: Size = 0
  for marker in 0..is_reached.size {
    if is_reached[marker] { waiting.push_back((marker, 0)) }
  }

  while waiting.pop_front() is some((marker, legs)) {
    farthest = legs
    for index in network.measurements_at(marker) {
      neighbor = network.measurements[index].other_end(marker)
      if not replace(edit is_reached[neighbor], true) { waiting.push_back((neighbor, legs + 1)) }
    }
  }

  farthest
}

fn most_threads_if_uneven(network: Network) -> Size {
  length = legs_to_farthest(network, marker => marker == network.measurements[0].from)
  reach = legs_to_farthest(network, marker => not network.markers[marker].is_free())
  min(
    length / (fewest_reaches_per_thread * reach),
    network.markers.size * reach / least_work_per_thread,
  )
}

// Every marker has to be tied to a benchmark.
pub fn useful_threads(network: Network, cores: Size) -> Size {
  require cores >= 1
  claim 1 <= result <= cores

  by_size = network.markers.size / fewest_markers_per_thread
  wanted = if is_uneven(network) { min(by_size, most_threads_if_uneven(network)) } else { by_size }
  wanted.clamp(1, cores)
}
