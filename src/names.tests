test "a name that can't be quoted is refused" {
  name = each("", "a\\u0060 DETACH DELETE n", "two\nlines", "\u{0}", "\u{7f}")
  expect check_name(name) fails :invalid_name(_)
}

test "any other name is accepted" {
  expect check_name(each("Person", "first name", "año", "a`b", "1st")) succeeds
}

test "the only ASCII characters that are refused are the backslash and the control characters" {
  refused = List.filled_by(128, code => code).filter(code => {
    check_name("a{Char(u8(code))}b") catch _ { return true }
    false
  })

  expect refused == List.filled_by(32, code => code) + [92, 127]
}

fn unquoted_characters(before: Str) -> Text {
  List
    .filled_by(0x180, code => "{Char.of(u32(code)) else panic("it's a character")}")
    .filter(last => quote_schema_name("{before}{last}") == "{before}{last}")
    .join("")
}

test "only an ASCII word that starts with a letter is left without quotes" {
  expect unquoted_characters("") == "ABCDEFGHIJKLMNOPQRSTUVWXYZabcdefghijklmnopqrstuvwxyz"
  expect unquoted_characters("a")
    == "0123456789ABCDEFGHIJKLMNOPQRSTUVWXYZ_abcdefghijklmnopqrstuvwxyz"
}

test "each of openCypher's reserved words is quoted as a variable, in any case" {
  reserved = """
    ALL ASC ASCENDING BY CREATE DELETE DESC DESCENDING DETACH EXISTS LIMIT MATCH MERGE ON OPTIONAL
    ORDER REMOVE RETURN SET SKIP WHERE WITH UNION UNWIND AND AS CONTAINS DISTINCT ENDS IN IS NOT OR
    STARTS XOR CASE ELSE END THEN WHEN NULL TRUE FALSE CONSTRAINT DO FOR REQUIRE UNIQUE MANDATORY
    SCALAR OF ADD DROP
    """
  for word in "{reserved} {reserved.lower_ascii()}".words() {
    expect quote_variable(word) == "`{word}`"
  }
}

test quote_variable {
  "movie_2"       => "movie_2"
  "Order"         => "`Order`"
  "null"          => "`null`"
  "1st"           => "`1st`"
  "first name"    => "`first name`"
  "a`) DELETE (b" => "`a``) DELETE (b`"
}

expect quote_schema_name("Order") == "Order"

test "a name that's made up is never one that's in use" {
  var namer = Namer.new(Set.of(["knows_2"]))
  expect ["KNOWS", "knows", "knows_3", "a.b"].map(hint => namer.fresh(hint))
    == ["knows", "knows_3", "knows_3_2", "a_b"]
}
