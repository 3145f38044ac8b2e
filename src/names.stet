// The forms of the names and numbers that events and messages carry.

pub const max_number = 999_999_999_999_999

const max_name_size = 16
const node_characters = ascii_set_where(c => c is 'a'..='z' | '0'..='9' | '-')
const container_characters = ascii_set_where(c => c is 'A'..='Z' | '0'..='9')

pub type NodeName = Text
pub type Container = Text
pub type LoadName = Text  // It has a container's form.

// An offer's sequence number, or a message's ID.
pub type Number = Int where 1 <= it <= max_number

pub fn parse_node(field: [u8]) -> NodeName? {
  if try field.first() is not 'a'..='z' { return none }
  parse_name(field, node_characters)
}

pub fn parse_container(field: [u8]) -> Container? { parse_name(field, container_characters) }

pub fn parse_number(field: [u8]) -> Number? {
  if field.starts_with("0") { return none }
  Number.of(try field.parse_digits(10))
}

fn parse_name(field: [u8], characters: AsciiSet) -> Text? {
  if not 1 <= field.size <= max_name_size or not field.all(c => characters.has(c)) { return none }
  try field.utf8()
}
