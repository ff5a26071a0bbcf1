# Bob takes Alice's signature, and never sends his own.
contract "Alice sells Bob her bicycle for $80"
wait 2s
bob cheats
