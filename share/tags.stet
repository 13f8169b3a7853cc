// The tags that are painted on hives, such as "A-07".

// Splits a tag before the digits that it ends with.
fn split(tag: Str) -> (Str, Str) {
  var start = tag.size
  while start > 0 and tag[start - 1].is_digit() { start -= 1 }
  (tag[..start], tag[start..])
}

// Sorting by this puts "A-9" before "A-10".
pub fn sort_key(tag: Str) -> (Text, Int) {
  (prefix, digits) = split(tag)
  (prefix.lower_ascii(), digits.to_int() else 0)
}

// Returns `count` tags that count up from `first`, or none if there's no number to count from.
pub fn series(first: Str, count: Int) -> List<Text>? {
  if count == 1 { return some([Text(first)]) }
  (prefix, digits) = split(first)
  start = try digits.to_int()
  var tags = List<Text>()
  for number in start..try start.checked_add(count) {
    tags.push("{prefix}{number.zero_pad(digits.size)}")
  }

  tags
}

expect series("A-08", 3) == some(["A-08", "A-09", "A-10"])
expect series("99", 2) == some(["99", "100"])
expect series("Old blue", 1) == some(["Old blue"])
expect series("Old blue", 2) is none
expect series("9223372036854775807", 2) is none
expect sort_key("A-9") < sort_key("a-10") and sort_key("A-10") < sort_key("B-1")
