// The cells of the columns a and b, in each row.
fn cells_of(text: Str, separator: csv.Separator, spaces: Spaces) -> List<(Text, Text)> {
  var sheet = Sheet.new(["a", "b"], separator, spaces), rows = List<(Text, Text)>()
  for line in text.lines() {
    if sheet.add_line(line) { rows.push((sheet.cell("a"), sheet.cell("b"))) }
  }

  sheet.finish()
  rows
}

test "names and cells may be padded, even outside their quotes" {
  (separator, mark) = each<(csv.Separator, Str)>((',', ","), (';', ";"), ('|', "|"), ('\t', "\t"))
  text = ` "b" /x/  a /` + "\n" + ` 1 // "2/3" /` + "\n" + `/"4"/ " 5 "/`
  expect cells_of(text.replace("/", mark), separator, :are_padding)
    == [("2{mark}3", "1"), ("5", "")]
}

test "a name that differs only by its padding is repeated" {
  expect cells_of("a,b, a", ',', :are_padding) fails BadRow {
    message: "the header has more than one column a",
    is_damage: false,
  }
}

test "where spaces count, a padded name is another column's" {
  expect cells_of(" a,a,b\n1, 2 ,3", ',', :count) == [("2", "3")]
  expect cells_of("a, b", ',', :count) fails BadRow {
    message: "the header has no column b",
    is_damage: false,
  }

  expect cells_of("a,b\n1, \"2\"", ',', :count) fails BadRow { .. }
}
