// Offering another exchange after a cancellation.
import ./helpers { expect_case }

test "an offer releases a waiting bob before the arbiter does" {
  expect_case("attempts/waiting-bob")
}

test "a bob that was down joins a later exchange" { expect_case("attempts/bob-was-down") }

test "a bob that's bound can't be bound again by an offer" { expect_case("attempts/bound-bob") }

test "another exchange's cancellation doesn't make a waiting bob leave his own" {
  expect_case("attempts/wrong-cancellation")
}

test "a cheating bob can't revive the exchange that alice has left" {
  expect_case("attempts/no-revival")
}

test "alice makes an offer even if bob has a different text" {
  expect_case("attempts/different-text")
}
