// The ports that boxes are bound for, such as NLRTM.

pub type Port = Text where is_port(it)

pub fn is_port(name: [u8]) -> Bool {
  name.size == 5
    and name[..2].all(letter => letter is 'A'..='Z')
    and name[2..].all(letter => letter is 'A'..='Z' | '0'..='9')
}

pub fn refusal(name: Str) -> Text { "expected a port like NLRTM, not \"{name}\"" }

test "a port is two capitals, and then three capitals or digits" {
  expect is_port(each("NLRTM", "US2AB", "AZ019"))
  expect not is_port(
    each("", "NLRT", "NLRTMX", "nlrtm", "NLRTm", "N1RTM", "1LRTM", "NL-TM", "ÅRTM")
  )
}
