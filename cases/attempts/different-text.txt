contract "A bicycle for $80"
bob reads "A bicycle for $8"
attempts 2
