test "a node name is a letter and up to 15 more characters" {
  name = each("a", "z", "ramp", "dock-09", "a-", "abcdefghijklmnop")
  expect parse_node(name) == name
}

test "other node names are refused" {
  name = each("", "Ramp", "rAmp", "1a", "-a", "a_b", "`a", "\{a", "a\r", "é", "abcdefghijklmnopq")
  expect parse_node(name) is none
}

test "a container is 1 to 16 capitals and digits" {
  name = each("A", "0", "Z9", "AKE12345LH", "ABCDEFGHIJKLMNOP")
  expect parse_container(name) == name
}

test "other containers are refused" {
  expect parse_container(each("", "c1", "C-1", "@", "[", "É", "ABCDEFGHIJKLMNOPQ")) is none
}

test "a number is 1 to 15 digits, the first not 0" {
  expect parse_number("1") == 1
  expect parse_number("10") == 10
  expect parse_number("999999999999999") == 999_999_999_999_999
}

test "other numbers are refused" {
  field = each("", "0", "01", "+1", "-1", "1.0", "1_0", "1a", "1000000000000000", "9".repeat(40))
  expect parse_number(field) is none
}

test "each byte is allowed in a field exactly where the spec lists it" {
  letters = "abcdefghijklmnopqrstuvwxyz"
  capitals = "ABCDEFGHIJKLMNOPQRSTUVWXYZ"
  digits = "0123456789"
  for value in 0..=255 {
    byte = u8(value)
    expect (parse_node([byte, 'a']) is not none) == letters.bytes.has(byte)
    expect (parse_node(['a', byte]) is not none) == "{letters}{digits}-".bytes.has(byte)
    expect (parse_container([byte, 'A']) is not none) == "{capitals}{digits}".bytes.has(byte)
    expect (parse_container(['A', byte]) is not none) == "{capitals}{digits}".bytes.has(byte)
    expect (parse_number([byte, '1']) is not none) == "123456789".bytes.has(byte)
    expect (parse_number(['1', byte]) is not none) == digits.bytes.has(byte)
  }
}
