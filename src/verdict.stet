// Judges the end of a run from the measurements, without trusting the threads' bookkeeping.
import ./network { Imbalance, Network, Picometers, Tolerance, imbalance_at, weight_at }

// The heights and imbalances that the threads ended with, for every marker.
pub data Books { heights: List<Picometers>, imbalances: List<Imbalance>, letters_in_transit: Int }

// Only a bug can cause one of these.
pub type Fault = mail_in_transit | benchmark_moved | wrong_imbalance

pub type Verdict = settled | unsettled(markers: Size)

pub spec fn benchmarks_are_kept(network: Network, heights: [Picometers]) -> Bool {
  every at, marker in network.markers {
    if marker.fixed_height is some(fixed) { heights[at] == fixed }
  }
}

pub spec fn is_balanced(network: Network, heights: [Picometers], tolerance: Int, at: Int) -> Bool {
  allowed = tolerance * weight_at(network.measurements, at)
  network.markers[at].fixed_height is not none
    or -allowed <= imbalance_at(network.measurements, heights, at) <= allowed
}

pub spec fn unbalanced_count(network: Network, heights: [Picometers], tolerance: Int) -> Int {
  range_list(0, network.markers.size).count(at => not is_balanced(network, heights, tolerance, at))
}

pub spec fn are_right(network: Network, books: Books) -> Bool {
  books.letters_in_transit == 0
    and benchmarks_are_kept(network, books.heights)
    and books.imbalances.size == network.markers.size
    and every at, marker in network.markers {
      books.imbalances[at]
        == if marker.fixed_height is none {
          imbalance_at(network.measurements, books.heights, at)
        } else {
          0
        }
    }
}

pub fn judge(network: Network, books: Books, tolerance: Tolerance) -> Verdict {
  require books.heights.size == network.markers.size
  claim succeeds == are_right(network, books)
  claim if succeeds {
    (result is :settled)
      == every at in 0..network.markers.size { is_balanced(network, books.heights, tolerance, at) }
  }

  claim if succeeds and result is :unsettled(count) {
    count == unbalanced_count(network, books.heights, tolerance)
  }

  if books.letters_in_transit != 0 { fail Fault.mail_in_transit }
  for at, marker in network.markers {
    if marker.fixed_height is some(fixed) and books.heights[at] != fixed {
      fail Fault.benchmark_moved
    }
  }

  if books.imbalances != network.imbalances(books.heights) { fail Fault.wrong_imbalance }

  weights = network.weights()
  var unsettled: Size = 0
  for at, imbalance in books.imbalances {
    invariant (unsettled == 0)
      == every done in 0..at { is_balanced(network, books.heights, tolerance, done) }
    invariant unsettled
      == range_list(0, at).count(done => not is_balanced(network, books.heights, tolerance, done))

    if imbalance.abs() > i128(tolerance) * weights[at] { unsettled += 1 }
  }

  if unsettled == 0 { :settled } else { :unsettled(unsettled) }
}
