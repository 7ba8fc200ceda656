// Reads a survey's file, whose format is in README.md.
import ./network { Marker, Measurement, Network, Picometers, Weight, weight_of_one_kilometer }

type Meters = Decimal(12)  // Its units are picometers.

const picometers_per_kilometer = 1_000_000_000_000_000

pub table Problem    | message: Str {
  not_utf8           | "the line isn't UTF-8"
  unknown_record     | "expected `benchmark NAME HEIGHT` or `level FROM TO RISE [LENGTH]`"
  bad_height         | "a height or a rise has to be from -1000000 to 1000000 m, with at most 12 decimals"
  bad_length         | "a length has to be from 1 to 1000000 m, with at most 12 decimals"
  same_marker        | "a measurement needs two different markers"
  repeated_benchmark | "that benchmark already has a height"
}

pub data InvalidLine { line: Size, problem: Problem }

type Reader {
  markers: List<Marker> = [],
  measurements: List<Measurement> = [],
  numbers: Map<Text, u32> = Map(),
}

fn parse_height(word: Str) -> Picometers {
  meters = Meters.read(word) else fail Problem.bad_height
  if not -1_000_000 <= meters <= 1_000_000 { fail Problem.bad_height }
  meters.units
}

fn parse_length_as_weight(word: Str) -> Weight {
  meters = Meters.read(word) else fail Problem.bad_length
  if not 1 <= meters <= 1_000_000 { fail Problem.bad_length }
  Int(i128(weight_of_one_kilometer) * picometers_per_kilometer / meters.units)
}

// Returns the number of the marker with this name, and adds the marker if it's new.
fn Reader.marker(edit self, name: Str) -> u32 {
  number = @numbers.get_or_insert(name, u32(@markers.size))
  if number == @markers.size { @markers.push(Marker { name }) }
  number
}

fn Reader.add_benchmark(edit self, name: Str, height: Picometers) {
  number = @marker(name)
  edit marker = @markers[number]
  if not marker.is_free() { fail Problem.repeated_benchmark }
  marker.fixed_height = height
}

fn Reader.add_line(edit self, bytes: [u8], line: Size) {
  text = bytes.utf8() else fail Problem.not_utf8
  var words = text.words().list()
  if words.find_where(word => word.starts_with("#")) is some(comment) { words.truncate(comment) }
  match words {
    [] => {}
    ["benchmark", name, height] => @add_benchmark(name, parse_height(height))
    ["level", start, end, rise, ..] if words.size <= 5 => {
      if start == end { fail Problem.same_marker }
      (from, to) = (@marker(start), @marker(end))
      weight = words.get(4).map(parse_length_as_weight) else weight_of_one_kilometer
      @measurements.push(Measurement { from, to, rise: parse_height(rise), weight, line })
    }
    else => fail Problem.unknown_record
  }
}

// Markers are numbered in the order that the file first names them.
pub fn parse(file: [u8]) -> Network {
  var reader = Reader {}, line: Size = 0
  for bytes in (file.strip_prefix("\u{feff}") else file).split('\n') {
    line += 1
    reader.add_line(bytes, line) catch problem { fail InvalidLine { line, problem } }
  }

  Network.new(reader.markers, reader.measurements)
}
