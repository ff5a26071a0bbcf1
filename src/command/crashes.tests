// Nodes that crash.
import ./helpers { expect_case }

test "the arbiter gives both the ruling that it saved before it crashed" {
  expect_case("crashes/arbiter-stands-by")
}

// This script's comment has a U+2028 before "alice cheats", so that isn't a statement.
test "alice asks ever less often if nobody answers, and is left waiting" {
  expect_case("crashes/nobody-answers")
}
