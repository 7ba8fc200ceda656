test "names are numbered as a Map numbers them" (words: List<Text>, extra: u8) {
  var register = Register.new(), numbers = Map<Text, Size>()
  for name in words + List.filled_by(extra, n => "m{n * 7 % 150}") + words {
    if name.chars.any(is_invisible) {
      expect register.number(name) is none
    } else {
      expect register.number(name) == u32(numbers.get_or_insert(name, numbers.size))
    }
  }

  names = register.into_names()
  expect List.filled_by(names.count(), number => "{names.get(number)}") == numbers.keys()
}
