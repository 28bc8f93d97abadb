test "a name that can't be quoted is refused" {
  name = each("", "a\\u0060 DETACH DELETE n", "two\nlines", "\u{0}", "\u{7f}")
  expect check_name(name) fails :invalid_name(_)
}

test "any other name is accepted" {
  expect check_name(each("Person", "first name", "año", "a`b", "1st")) succeeds
}

test quote_variable {
  "movie_2"       => "movie_2"
  "Order"         => "`Order`"
  "null"          => "`null`"
  "1st"           => "`1st`"
  "first name"    => "`first name`"
  "a`) DELETE (b" => "`a``) DELETE (b`"
}

expect quote_schema_name("Order") == "Order"

test "a name that's made up is never one that's in use" {
  var namer = Namer.new(Set.of(["knows_2"]))
  expect ["KNOWS", "knows", "knows_3", "a.b"].map(hint => namer.fresh(hint))
    == ["knows", "knows_3", "knows_3_2", "a_b"]
}
