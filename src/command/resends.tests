// Resending a message to the other party.
import ./helpers { expect_case }

test "a restart doesn't refill the resends, and one that a crash stopped is spent" {
  expect_case("resends/restart")
}

test "bob answers a repeat of alice's signature while he has resends left" {
  expect_case("resends/repeated-signature")
}
