# The arbiter saves a cancellation, and crashes before it can tell Alice. When it comes back, Bob is
# the first to reach it, and asks it to complete. It has to stand by the ruling that nobody saw.
contract "Alice sells Bob her bicycle for $80"
link bob to alice fails
arbiter crashes before sending
wait 20s
arbiter restarts
link alice to arbiter takes 5s
