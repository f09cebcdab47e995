// Reads the amount of oil from what a batch command printed.
import ./loads { Litres, Thousandths }

// The report is the one line that begins with "oil ". Recorded oil can't be corrected, so anything
// doubtful counts as no report: two such lines, or one with no newline, which may be cut short.
pub fn oil_in(output: [u8]) -> Litres? {
  lines = output.split('\n').list()
  if lines.count(line => line.starts_with("oil ")) != 1 { return none }
  report = try lines[..lines.size - 1].first_where(line => line.starts_with("oil "))
  Litres.of(try Thousandths.read(try report["oil ".size..].trim().utf8()))
}
