// The names that go in a query's text.
import ./problem { Problem }

// Refuses a name that can't be quoted safely. Neo4j expands an escape such as \u0060 before it
// looks for the closing backtick, so a backslash could end the name early.
pub fn check_name(name: Str) fails Problem {
  if name.is_empty() or name.bytes.any(byte => byte == '\\' or byte < ' ' or byte == 0x7f) {
    fail :invalid_name(name)
  }
}
