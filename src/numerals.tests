// Lists each numeral's digits, with ! after a flag's.
fn found(text: Str) -> Text {
  var listed = List<Text>(), at = 0
  while next(text, at) is some(numeral) {
    listed.push("{numeral.digits}{if numeral.is_flagged { "!" } else { "" }}")
    at = numeral.end
  }

  listed.join(" ")
}

test "every run of digits is found whole, whatever it's part of" {
  expect found("U2, é007 and $1,500.25") == "2 007 1 500 25"
  expect found(each("", "None", "[?]", "٣")) == ""
}

test "a flag is a number that an answer could have, between [ and ?]" {
  expect found("[12?]3[[4?]?]") == "12! 3 4!"
  expect found("[01?] [1] [1? 1?] [99999999999999999999?]") == "01 1 1 1 99999999999999999999"
}
