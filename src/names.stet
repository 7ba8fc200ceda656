// The markers' names, kept end to end in one text.

pub type Names { text: Text = "", bounds: List<Size> = [0] }
  claim every code in utf8_chars(@text) { not is_barred(code) }

// No name may hold one of these code points, since it could then print just as another does.
spec fn is_barred(code: Int) -> Bool {
  0 <= code <= 0x1f
    or 0x7f <= code <= 0xa0
    or 0x115f <= code <= 0x1160
    or 0x17b4 <= code <= 0x17b5
    or 0x180b <= code <= 0x180f
    or 0x2000 <= code <= 0x200f
    or 0x202a <= code <= 0x202f
    or 0x205f <= code <= 0x206f
    or 0xfe00 <= code <= 0xfe0f
    or 0xfff0 <= code <= 0xfffb
    or 0x1bca0 <= code <= 0x1bca3
    or 0x1d173 <= code <= 0x1d17a
    or 0xe0000 <= code <= 0xe0fff
    or 0x10fe80 <= code <= 0x10feff
    or [0xad, 0x34f, 0x61c, 0x1680, 0x2800, 0x3000, 0x3164, 0xfeff, 0xffa0].has(code)
}

// Numbers names in the order that they first come. `cells` is a hash table with linear probing,
// whose size is a power of two. A cell holds a name's number plus one, or zero if it's free.
pub type Register { names: Names = Names {}, cells: List<u32> = List.filled(64, u32(0)) }

pub fn Names.count(self) -> Size { @bounds.size - 1 }

pub inline fn Names.get(self, number: Size) -> Str { @text[@bounds[number]..@bounds[number + 1]] }

// Says whether each byte of each name prints as itself, in one column.
pub fn Names.are_printable_ascii(self) -> Bool { @text.bytes.all(byte => byte is ' '..='~') }

pub fn Register.new() -> Register { Register {} }

pub fn Register.into_names(take self) -> Names { @names }

inline fn Register.first_cell(self, name: Str) -> Size {
  var mixed: u64 = 0
  for byte in name.bytes { mixed = (mixed +% u64(byte)) *% 0x9e37_79b9_7f4a_7c15 }
  Int(mixed.mul_high(u64(@cells.size)))
}

fn is_invisible(char: Char) -> Bool {
  claim result == is_barred(Int(char))

  char is '\0'..='\u{1f}' | '\u{7f}'..='\u{a0}' | '\u{ad}' | '\u{34f}' | '\u{61c}'
    | '\u{115f}'..='\u{1160}' | '\u{1680}' | '\u{17b4}'..='\u{17b5}' | '\u{180b}'..='\u{180f}'
    | '\u{2000}'..='\u{200f}' | '\u{202a}'..='\u{202f}' | '\u{205f}'..='\u{206f}' | '\u{2800}'
    | '\u{3000}' | '\u{3164}' | '\u{fe00}'..='\u{fe0f}' | '\u{feff}' | '\u{ffa0}'
    | '\u{fff0}'..='\u{fffb}' | '\u{1bca0}'..='\u{1bca3}' | '\u{1d173}'..='\u{1d17a}'
    | '\u{e0000}'..='\u{e0fff}' | '\u{10fe80}'..='\u{10feff}'
}

// Returns the name's number, which is the count of earlier names if it's new. Returns none if it
// holds an invisible character.
pub fn Register.number(edit self, name: Str) -> u32? {
  mask = @cells.size - 1
  var at = @first_cell(name)
  while @cells[at] != 0 {
    if @names.get(@cells[at] - 1) == name { return @cells[at] - 1 }
    at = (at + 1) & mask
  }

  for char in name.chars {
    if is_invisible(char) { return none }
  }

  number = u32(@names.count())
  proof utf8_chars_join(@names.text, name)
  @names.text.add(name)
  @names.bounds.push(@names.text.size)
  @cells[at] = number + 1
  if 2 * @names.count() > @cells.size { @grow() }
  number
}

fn Register.grow(edit self) {
  @cells = List.filled(2 * @cells.size, u32(0))
  mask = @cells.size - 1
  for number in 0..@names.count() {
    var at = @first_cell(@names.get(number))
    while @cells[at] != 0 { at = (at + 1) & mask }
    @cells[at] = u32(number + 1)
  }
}
