# The link to Bob is out for 25s, which is longer than Alice's one resend can cover. She cancels, and
# offers a second exchange. That offer is lost too, but she resends it, and both sign.
contract "Alice sells Bob her bicycle for $80"
resends 1
attempts 2
link alice to bob fails
wait 25s
link alice to bob works
