// What cheaters end up with.
import ./helpers { expect_case, report_of }

test "alice gets the contract from the arbiter if bob keeps his signature" {
  expect_case("cheating/bob-vanishes")
}

test "the arbiter says why it refuses a request, and doesn't answer it" {
  expect_case("cheating/refused-requests")
}

test "a cheater that signs and stops listening may be left with nothing" {
  played = report_of("""
    contract "a deal"
    wait 1s
    alice cheats
    alice sends alice's signature to bob
    alice crashes
    """)
  expect played.ends_with(
    "\nOnly bob holds a binding contract on \"a deal\". alice cheated, and isn't owed a copy.\n"
  )
}

test "two cheaters' contracts get a line each, lowest exchange first" {
  played = report_of("""
    contract "a"
    attempts 3
    alice cheats
    bob cheats
    bob sends bob's promise on "c" from exchange 4 to alice
    bob sends bob's signature from exchange 4 to alice
    bob sends bob's signature from exchange 3 to alice
    bob sends bob's signature on "b" to alice
    bob sends bob's signature on "c" to alice
    alice sends alice's signature from exchange 3 to bob
    alice sends alice's signature from exchange 2 to bob
    """)
  expect played.ends_with("""
    arbiter has issued nothing.

    Note: exchange 4 isn't one of this script's, so its tokens make no contract.

    Only alice holds a binding contract on "c". bob cheated, and isn't owed a copy.
    Only alice holds a binding contract on "b". bob cheated, and isn't owed a copy.
    Only bob holds a binding contract on "a" from exchange 2. alice cheated, and isn't owed a copy.
    Both hold a binding contract on "a" from exchange 3.

    """)
}

test "a cheater that holds the other's signature holds the contract" {
  expect_case("cheating/both-cheat")
}
