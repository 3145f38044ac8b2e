test "a node name is a letter and up to 15 more characters" {
  name = each("a", "z", "ramp", "dock-09", "a-", "abcdefghijklmnop")
  expect parse_node(name) == name
}

test "other node names are refused" {
  name = each("", "Ramp", "rAmp", "1a", "-a", "a_b", "`a", "\{a", "a\r", "é", "abcdefghijklmnopq")
  expect parse_node(name) is none
}

test "a container is 1 to 16 capitals and digits" {
  name = each("A", "0", "Z9", "AKE12345LH", "ABCDEFGHIJKLMNOP")
  expect parse_container(name) == name
}

test "other containers are refused" {
  expect parse_container(each("", "c1", "C-1", "@", "[", "É", "ABCDEFGHIJKLMNOPQ")) is none
}

test "a number is 1 to 15 digits, the first not 0" {
  expect parse_number("1") == 1
  expect parse_number("10") == 10
  expect parse_number("999999999999999") == 999_999_999_999_999
}

test "other numbers are refused" {
  field = each("", "0", "01", "+1", "-1", "1.0", "1_0", "1a", "1000000000000000", "9".repeat(40))
  expect parse_number(field) is none
}
