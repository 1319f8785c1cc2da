import ./helpers { precision_of }

test "prices are read exactly" {
  expect parse("4.75") == 4.75
  expect parse("007") == 7
  expect parse("99999999999.999999") == 99999999999.999999
}

test "anything that might be misread is refused" {
  text = each("", "-1", "+1", "1,250", ".5", "5.", "1e3", "1.2.3", "0.0000001", "100000000000")
  expect parse(text) is none
}

test "a precision is a power of ten" {
  for precision in Precision.all() { expect Precision.read("{precision}") == precision }
  expect Precision.read(each("0", "0.5", "20")) is none
}

test "a stem and a leaf make a price, unless it's too large" {
  expect precision_of("0.1").price(12, 5) == 12.5
  expect precision_of("100").price(0, 3) == 300
  expect precision_of("1").price(each(10_000_000_000, 1 << 55), 0) is none
}

test "cutting never rounds up" {
  expect precision_of("1").cut(41.99) == 41
  expect precision_of("10").cut(9) == 0
}

test "a price is shown with the places that it was recorded to" {
  expect precision_of("0.01").show(4.5) == "4.50"
  expect precision_of("10").show(1200) == "1200"
  expect precision_of("1").show(4.25) == "4.25"
}
