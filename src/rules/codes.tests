import ../samples { number }

fn spelling(text: Str) -> Text? { BandNumber.read(text).map(read => read.text()) }

test spelling {
  "2811-12301"        => "281112301"
  " axy 0012 "        => "AXY0012"
  "1234567890123456"  => "1234567890123456"
  "12345678901234567" => none
  "-"                 => none
  "12?4"              => none
  "12é4"              => none
}

expect BandSize.read("0a") == BandSize.read("0A") and BandSize.read("") is none

fn string(first: Str, count: u16) -> Text? {
  (try string_numbers(number(first), count)).map(each => each.text()).join(" ")
}

test string {
  "0099", 3 => "0099 0100 0101"
  "A1B8", 2 => "A1B8 A1B9"
  "A1B8", 3 => none
  "999", 2  => none
  "ABC", 1  => none
}

expect number("100").plus(-1) == number("099") and number("000").plus(-1) is none
