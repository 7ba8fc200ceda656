import ./samples { District, Sketch, Threads, draw, lay_out, triangle }
import ./survey

test "each free marker is in one region, and no benchmark is" (
  sketch: Sketch,
  district: District,
  threads: Threads,
) {
  network = each(draw(sketch), lay_out(district))
  partition = Partition.new(network, threads)
  free_count = network.markers.count(marker => marker.is_free())
  expect 1 <= partition.members.size <= threads
  expect partition.members.sum(markers => markers.size) == free_count
  expect partition.members.all(markers => markers.size <= free_count.ceil_div(threads))
  for number, marker in network.markers {
    found = partition.addresses[number].map(at => partition.members[at.region][at.slot])
    expect found == if marker.is_free() { number } else { none }
  }
}

test "a line is cut into stretches, even if the file starts in its middle" {
  line = survey.parse("level c d 0\nlevel a b 0\nlevel e f 0\nlevel b c 0\nlevel d e 0")
  members = Partition.new(line.network, 2).members
  expect members.map(all => all.map(at => line.names.get(at)).join("")) == ["fed", "cba"]
}

test "regions that miss a marker, repeat one or have a benchmark are refused" {
  expect Partition.checked(triangle(), [[2], [1]]) is not none
  expect Partition.checked(triangle(), [[2], []]) is none
  expect Partition.checked(triangle(), [[2], [1, 2]]) is none
  expect Partition.checked(triangle(), [[2], [1, 0]]) is none
}
