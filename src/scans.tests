fn decode_all(input: [u8]) -> List<Message> {
  var decoder = Decoder.new()
  decoder.decode(input)
}

test "a line ends with CR, LF or both, and a blank one isn't an envelope" {
  ending = each("\n", "\r", "\r\n", " \n\n \n")
  expect decode_all("A 1{ending}B2{ending}") == [:envelope(:code("A 1")), :envelope(:code("B2"))]
}

test "a failed or garbled read is an unreadable envelope" {
  line = each("?", "NOREAD", "NoRead", "A\u{1b}[2J", "Aé", "A\tB")
  expect decode_all("{line}\n") == [:envelope(:unreadable)]
  expect decode_all([0xff, '\n']) == [:envelope(:unreadable)]
}

expect decode_all("JAM\njam\nJAM1\n") == [:jam, :jam, :envelope(:code("JAM1"))]

test "half a barcode waits for the rest" {
  var decoder = Decoder.new()
  expect decoder.decode("A1").is_empty() and decoder.is_mid_line()
  expect decoder.decode("23\r") == [:envelope(:code("A123"))] and not decoder.is_mid_line()
}

test "it doesn't matter where a read stops" (first: List<u8>, second: List<u8>) {
  var decoder = Decoder.new()
  early = decoder.decode(first)
  expect early + decoder.decode(second + ['\n']) == decode_all(first + second + ['\n'])
}
