test "names are separated by commas" {
  expect parse(" top field ,pond,, é ") == ["top field", "pond", "é"]
}

test "line breaks and tabs separate names as commas do" {
  gap = each("\n", "\r\n", "\r", "\t", "\u{2028}", ",\t\n")
  expect parse("{gap}top field{gap}N1..2{gap}{gap}é{gap}") == ["top field", "N1", "N2", "é"]
  expect parse("N1{gap}n1") fails :repeated("n1")
}

test "a range is expanded, with its leading zeros" {
  expect parse("N9..N11") == ["N9", "N10", "N11"]
  expect parse("27-08 .. 10, x") == ["27-08", "27-09", "27-10", "x"]
  expect parse("é1..1") == ["é1"]
  expect parse("1..10000").size == 10_000
}

test "mistakes are refused" {
  expect parse(" , ") fails :no_names
  expect parse("N1..N3, n2") fails :repeated("n2")
  expect parse("0..10000") fails :long_range(_)
  expect parse("0..9223372036854775807") fails :long_range(_)
  expect parse(
    each("N3..N1", "N1..M3", "a..b", "..", "1..2..3", "1..99999999999999999999")
  ) fails :bad_range(_)
}

test "no text causes a panic or an empty name" (typed: Text) {
  names = parse(typed) catch _ { return }
  expect names.all(name => not name.is_empty())
}
