// Withdrawing: first by Alice, and then by Bob.
import ./helpers { expect_case, report_of }

test "an alice who withdraws first never starts, even after a restart" {
  expect_case("withdrawals/alice-first")
}

test "a withdrawn alice cancels, whatever resends and attempts she has left" {
  expect_case("withdrawals/alice-cancels")
}

test "a withdrawn alice calls off a later exchange, and asks again if no answer comes" {
  expect_case("withdrawals/later-exchange")
}

test "a restart doesn't let bob bind an alice who withdrew in time" {
  expect_case("withdrawals/then-restart")
}

test "an alice who withdraws just after a restart asks to cancel at once" {
  expect_case("withdrawals/after-restart")
}

test "a withdrawn alice asks to cancel after each restart, even if she has asked before" {
  expect_case("withdrawals/each-restart")
}

test "a message that's due when alice withdraws arrives before she times out" {
  played = report_of("""
    contract "a deal"
    link bob to alice fails
    wait 1s
    link bob to alice works
    link bob to alice takes 0s
    link bob to alice repeats
    alice withdraws
    """)
  expect played.contains("""
       1s  alice withdraws
       1s  alice receives bob's promise, and ignores it: it's no longer wanted
       1s  alice times out
    """)
}

// If she asked to cancel here, Bob would hold a contract that she could never get.
test "an alice who withdraws after signing still gets the contract that bob holds" {
  played = report_of("""
    contract "a deal"
    resends 2
    wait 2s
    alice withdraws
    link bob to alice fails
    """)
  expect played.contains("""
       3s  the link loses bob's signature
      12s  alice times out
      12s  alice sends alice's promise and bob's promise to arbiter
      13s  arbiter receives alice's promise and bob's promise
      13s  arbiter sends arbiter's completion to alice
      14s  alice receives arbiter's completion

    alice is honest, has withdrawn, is bound, and holds:
    """)
  expect played.ends_with("\nBoth hold a binding contract on \"a deal\".\n")
}

test "an alice who withdraws after signing keeps her timer, and doesn't resend" {
  expect_case("withdrawals/after-signing")
}

test "a withdrawn party that cheats is a cheater like any other" {
  opening = "contract \"a deal\"\nwait 1s\n"
  cheating = "alice cheats\nalice sends alice's signature to bob"
  expect report_of("{opening}alice withdraws\n{cheating}").replace("   1s  alice withdraws\n", "")
    == report_of(opening + cheating)
}

test "a bob who withdraws first never promises, even after a restart" {
  expect_case("withdrawals/bob-first")
}

test "a released bob who withdraws takes no offer" { expect_case("withdrawals/released-bob") }

test "a waiting bob who withdraws takes no offer, and is released by the arbiter" {
  expect_case("withdrawals/waiting-bob")
}

test "a withdrawn bob still signs in the exchange that he's waiting in" {
  expect_case("withdrawals/bob-still-signs")
}
