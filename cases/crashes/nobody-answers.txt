contract "A bicycle for $80"
# Nobody cheats here. alice cheats
bob crashes
arbiter crashes
wait 75s
