# Bob tries every way to get the bicycle for $8.
contract "Alice sells Bob her bicycle for $80"
bob cheats
wait 1s
bob sends bob's promise on "Alice sells Bob her bicycle for $8" to alice
wait 1s
bob sends alice's promise and bob's promise on "Alice sells Bob her bicycle for $8" to arbiter
wait 1s
bob sends alice's promise on "Alice sells Bob her bicycle for $8" to arbiter
