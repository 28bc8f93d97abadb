test "a name that can't be quoted is refused" {
  name = each("", "a\\u0060 DETACH DELETE n", "two\nlines", "\u{0}", "\u{7f}")
  expect check_name(name) fails :invalid_name(_)
}

test "any other name is accepted" {
  expect check_name(each("Person", "first name", "año", "a`b", "1st")) succeeds
}
