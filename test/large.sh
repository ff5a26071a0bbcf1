#!/bin/sh
# Plays long scripts through the built program, $PROGRAM: many lines, a long text and a long time.
set -eu

awk 'BEGIN {
  print "contract \"a deal\"\nbob cheats"
  for (i = 0; i < 50000; i++) print "bob sends bob\047s promise on \"text " i "\" to alice"
}' | "$PROGRAM" > out
test "$(grep -c 'on a different text' out)" = 50000
test "$(tail -n 1 out)" = 'Neither holds a binding contract.'

awk 'BEGIN {
  printf "contract \""
  for (i = 0; i < 100000; i++) printf "a long deal"
  print "\"\nbob cheats\nwait 1s"
  for (i = 0; i < 1000; i++) print "bob sends alice\047s promise and bob\047s promise to arbiter"
}' | "$PROGRAM" > out
tail -n 1 out | grep -q '^Both hold a binding contract'

awk 'BEGIN {
  print "contract \"a deal\"\nlink alice to bob fails\narbiter crashes"
  for (i = 0; i < 100000; i++) print "wait 4294967295s"
  print "arbiter restarts"
}' | "$PROGRAM" > out
test "$(tail -n 1 out)" = 'Neither holds a binding contract.'

# Every resend of every attempt is used after the last line, and then the run ends.
printf 'contract "a deal"\nresends 100\nattempts 100\nlink bob to alice fails\n' | "$PROGRAM" > out
test "$(grep -c "alice sends alice's promise" out)" = 10100
test "$(grep -c "alice sends alice's cancel-request" out)" = 100
test "$(tail -n 1 out)" = 'Neither holds a binding contract.'

# A withdrawn Bob turns down every one of those, and a withdrawn Alice gives up the rest of them.
largest='contract "a deal"\nresends 100\nattempts 100\nbob withdraws\n'
printf "$largest" | "$PROGRAM" > out
test "$(grep -c "no longer wanted" out)" = 10100
test "$(tail -n 1 out)" = 'Neither holds a binding contract.'
printf "${largest}wait 5s\nalice withdraws\n" | "$PROGRAM" > out
test "$(grep -c "alice sends" out)" = 2

# She asks to cancel after each of many restarts, and every line that can have a note gets one.
awk 'BEGIN {
  print "contract \"a deal\"\nwait 1s\narbiter crashes\nalice withdraws\nbob cheats"
  for (i = 50001; i > 1; i--) {
    print "alice crashes before sending\nalice crashes\nalice restarts\nwait 1s"
    print "bob sends bob\047s promise from exchange " i " to alice"
  }
}' | "$PROGRAM" > out
test "$(grep -c "alice sends alice's cancel-request" out)" = 50001
test "$(grep -c '^Note: the crash' out)" = 50000
test "$(grep -c '^Note: exchange' out)" = 50000

# A long text is all invisible.
awk 'BEGIN {
  printf "contract \""
  for (i = 0; i < 500000; i++) printf "\342\200\213"
  print "\""
}' | "$PROGRAM" > out
test "$(tail -n 1 out | tr -cd '\\' | wc -c)" -eq 500000
