# Bob takes Alice's signature, and never sends his own.
contract "A bicycle for $80"
wait 2s
bob cheats
