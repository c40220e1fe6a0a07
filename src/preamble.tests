expect decode([0xb0, 'C']) == "°C" and decode("°C") == "°C"

test "a preamble is its first lines, whatever is on them" {
  contents = "Sample,resin\r\n\n# sealed\rpan\n0,20,0"
  expect after_preamble(contents, 0) == contents.bytes
  expect after_preamble(contents, 1) == "\n# sealed\rpan\n0,20,0".bytes
  expect after_preamble(contents, 3) == "0,20,0".bytes
  expect after_preamble(contents, each(4, 5, Int.max_value())).is_empty()
  expect after_preamble(each("", "Run aborted", "Run aborted\n"), 1).is_empty()
}

test "any preamble is skipped, and nothing after it" (preamble: List<List<u8>>, rest: List<u8>) {
  ending = each("\n", "\r\n")
  lines = preamble.map(line => concat([line.replace("\n", ""), ending]))
  expect after_preamble(concat([lines.join(""), rest]), preamble.size) == rest
}

test "a preamble and the rest are each decoded by themselves" {
  expect split(concat([[0xb5], "g\n°C"]), 1) == Parts { preamble: "µg\n", rest: "°C" }
  expect split(concat(["µg\n", [0xb0], "C"]), 1) == Parts { preamble: "µg\n", rest: "°C" }
}
