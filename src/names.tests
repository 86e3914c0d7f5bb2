test "each character is ignored, is a space, or tells two names apart" {
  var ignored = List<Int>(), spaces = List<Int>()
  for code in 0..=0xffff {
    character = Char.of(u32(code)) else continue
    name = key("MW{character}1")
    if name == key("MW1") { ignored.push(code) }
    if name == key("MW 1") { spaces.push(code) }
    expect (name == key("MW 1")) == character.is_space()
    expect is_empty("{character}") == key("{character}").is_empty()
  }

  expect ignored == [0xad, 0x200b, 0x200e, 0x200f, 0x2060, 0xfeff]
  expect spaces.size == 25
}

test "invisible characters are dropped before spaces and accents are matched" {
  expect key("\u{200b} MW \u{2060} 1\t\u{feff}") == key("mw 1")
  expect key("Cafe\u{200b}\u{301}") == key("CAF\u{c9}")
}

test "a name that needs no cleaning has the same key as one that's been cleaned" (name: Text) {
  expect key(name) == key(name + "\u{200b}")
}
