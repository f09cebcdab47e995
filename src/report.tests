test "the report may have other lines around it" {
  expect oil_in("oil 182.5\n") == 182.5
  expect oil_in("crushing\noil 0\r\nrinsing") == 0
  expect oil_in(concat([[0xff, '\n'], "oil 1000000\n"])) == 1_000_000
}

test "a doubtful report is no report" {
  expect oil_in(each("", "182.5\n", "oil \n", "oil 18", "oil 1\noil 2\n", "oil 1\noil 2")) is none
  expect oil_in("oil {each("-1", "1,5", "1.0005", "1000000.001", "5 L", "nan")}\n") is none
}

test "an output that's cut short never gives another amount" (oil: Litres, size: u8) {
  output = "pressing\noil {oil}\n"
  kept = output.first_bytes(Int(size) % (output.size + 1))
  expect oil_in(kept) == if kept == output { some(oil) } else { none }
}
