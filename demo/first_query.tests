import system { FakeLog, FakeStdout }
import ../tests/readme { shown_output, shown_program }

const program: Str = embed "first_query.stet"

test "README.md shows the first query as it is here, and what it prints" {
  expect program.cut('\n').1 == shown_program("A first query")
  var stdout = FakeStdout.new()
  code = with Console = edit stdout, Log = FakeLog.new() { main() }
  expect code == 0
  expect stdout.out.utf8_lossy() == shown_output("A first query")
}
