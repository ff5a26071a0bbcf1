contract "A bicycle for $80"
attempts 2
alice cheats
bob cheats
bob sends bob's signature from exchange 2 to alice
alice sends alice's signature from exchange 2 to bob
alice sends alice's signature on "A bicycle for $90" to bob
