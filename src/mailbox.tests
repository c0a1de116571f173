test "capitals and tags make no other mailbox" {
  address = each("max@example.com", "Max+a@Example.COM", "max+b+c@example.com", "max+@example.com")
  expect key(address) == "max@example.com"
}

test "nor do capitals outside ASCII" {
  expect key("JOSÉ+a@MÜLLER.de") == key("josé@müller.de")
  expect key("ΝΙΚΟΣ+a@example.com") == key("νικος@example.com")
}

test "any other difference makes another mailbox" {
  name = each("maxine", "m.ax", "max-a", "+max", "a+max", "máx")
  expect key("{name}@example.com") != key("max@example.com")
  expect key("max+a@example.org") != key("max+a@example.com")
}
