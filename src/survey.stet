// Reads a survey's file, whose format is in README.md.
import io
import ./capacity
import ./lines { Line, Problem, for_each_line, has_stray_line_break }
import ./names { Names, Register }
import ./network { Marker, Measurement, Network, Reading, Weight, weight_of_one_kilometer }
import ./numbers { parse_height, parse_length, picometers_per_meter }
import ./record { Record, datum, point_of }

const weight_of_one_meter = 1000 * weight_of_one_kilometer

// Each line is in range, but together they could overflow a sum.
pub data OverCapacity {}

// From this measurement until the next jump, each is on the line after the one before.
type Jump { measurement: Size, line: Size }

// Markers are numbered in the order that the file first names them.
pub type Survey {
  pub network: Network,
  pub readonly names: Names,
  // in the order of the file, or empty if they weren't asked for
  pub readonly records: List<Record>,
  pub readonly unended_line: Size?,  // the last line's number, if it has no LF
  jumps: List<Jump>,
}

type Reader {
  keeps_records: Bool,
  records: List<Record> = [],
  markers: List<Marker> = [],
  measurements: List<Measurement> = [],
  register: Register = Register.new(),
  jumps: List<Jump> = [],
  unended_line: Size? = none,
}

fn Jump.line_of(self, measurement: Size) -> Size { @line + measurement - @measurement }

// The records join the markers and one more point, which is the datum.
pub fn Survey.point_count(self) -> Size { @network.markers.size + 1 }

// Returns where the file has the measurement with this index.
pub fn Survey.line_of(self, measurement: Size) -> Size {
  @jumps[@jumps.partition_point(jump => jump.measurement <= measurement) - 1].line_of(measurement)
}

fn weight_of(length: Int) -> Weight {
  Int(i128(weight_of_one_meter) * picometers_per_meter / length)
}

// Returns the number of the marker with this name, and adds the marker if it's new.
fn Reader.marker(edit self, name: Str) -> u32 {
  number = @register.number(name) else fail Problem.invisible_character
  if number == @markers.size { @markers.push(Marker {}) }
  number
}

fn Reader.add_benchmark(edit self, line: Size, name: Str, height: Reading) {
  number = @marker(name)
  edit marker = @markers[number]
  if not marker.is_free() { fail Problem.repeated_benchmark }
  marker.fixed_height = height
  if @keeps_records {
    @records.push(Record { line, from: datum, to: point_of(number), rise: height, length: 0 })
  }
}

fn Reader.add_measurement(edit self, line: Size, start: Str, end: Str, reading: Str, meters: Str?) {
  (from, to) = (@marker(start), @marker(end))
  if from == to { fail Problem.same_marker }
  length = meters.map(parse_length)
  weight = length.map(weight_of) else weight_of_one_kilometer
  if @jumps.last()?.line_of(@measurements.size) != line {
    @jumps.push(Jump { measurement: @measurements.size, line })
  }

  rise = parse_height(reading)
  @measurements.push(Measurement { from, to, rise, weight })
  if @keeps_records {
    @records.push(Record {
      line,
      from: point_of(from),
      to: point_of(to),
      rise,
      length: length else (1000 * picometers_per_meter),
    })
  }
}

fn Reader.add_line(edit self, line: Line) {
  if not line.is_ended { @unended_line = line.number }
  text = line.bytes.utf8() else fail Problem.not_utf8
  if has_stray_line_break(text) { fail Problem.stray_line_break }

  var words: [Str; 5] = [""; 5], count = 0
  for word in text.words() {
    if word.starts_with("#") { break }
    if count == words.size { fail Problem.unknown_record }
    words[count] = word
    count += 1
  }

  match words[..count] {
    [] => {}
    ["benchmark", name, height] => @add_benchmark(line.number, name, parse_height(height))
    ["level", start, end, rise] => @add_measurement(line.number, start, end, rise, none)
    ["level", start, end, rise, length] => @add_measurement(line.number, start, end, rise, length)
    else => fail Problem.unknown_record
  }
}

fn Reader.finish(take self) -> Survey {
  Reader { markers, measurements, register, records, unended_line, jumps, .. } = take self
  names = register.into_names()
  network = Network.new(markers, measurements)
  if not capacity.has_room_for(network) { fail OverCapacity {} }
  Survey { network, names, records, unended_line, jumps }
}

// Holds only a piece of the file at a time.
pub fn read_from(take file: io.Reader, keeps_records: Bool = false) -> Survey {
  claim if succeeds { capacity.has_room_for(result.network) }

  var reader = Reader { keeps_records }
  for_each_line(file, line => reader.add_line(line))
  reader.finish()
}
