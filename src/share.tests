fn reads_as(text: Str, shown: Str) -> Bool {
  Share.read(text) is some(share) and "{share}" == shown
}

test "a share is kept in its lowest terms" {
  expect reads_as("1/3", "1/3")
  expect reads_as("25/100", "1/4")
  expect reads_as("1", "1/1")
  expect reads_as("7/7", "1/1")
  expect reads_as("2/200000000000000000000000000002", "1/100000000000000000000000000001")
}

test "a share is a fraction above 0 and at most 1" {
  text = each("", "/", "0", "0/3", "1/0", "0/0", "4/3", "2", "-1/3", "0.5", "1/", "1/2/3", " 1/2")
  expect Share.read(text) is none
}

test "a share's numbers have a limited length" {
  expect Share.read("1/{"9".repeat(max_digits)}") is not none
  expect Share.read("1/{"9".repeat(max_digits + 1)}") is none
}

test "equal fractions are equal shares" (numerator: u8, denominator: u8, factor: u32) {
  scale = Int(factor) + 1
  scaled = Share.read("{numerator * scale}/{denominator * scale}")
  expect scaled == Share.read("{numerator}/{denominator}")
}
