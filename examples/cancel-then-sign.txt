# Alice cancels behind Bob's back and then signs, in the hope of picking the outcome later. But the
# cancellation voids nothing, and Bob has her signature.
contract "Alice sells Bob her bicycle for $80"
wait 1s
alice cheats
alice sends alice's cancel-request to arbiter
wait 2s
alice sends alice's signature to bob
