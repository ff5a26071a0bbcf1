# Bob's promise is so slow that Alice has given up by the time it arrives. She mustn't sign then.
contract "Alice sells Bob her bicycle for $80"
link bob to alice takes 10s
