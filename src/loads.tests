test "a ticket can't name another file or pass for an option" {
  expect Ticket.of("North_2027-0041") is not none
  expect Ticket.of(each("", "..", "a/b", "a b", "-a", "é", "a".repeat(65))) is none
}

test "a name can be in any script, but has to fit in a column" {
  expect Name.of(each("Fatima Zahra", "فاطمة", "ⵜⴰⵣⵉⵔⵉ")) is not none
  expect Name.of(each("", "  ", "a\tb", "a\nb")) is none
}
