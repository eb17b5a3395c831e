# The first team fields first.
team Hawks
player 13 Ann Lee
player 15 Bea
player 15 Cat
player adult Dee
player adult Eve
player adult Flo
team Owls
player 14 Yan
player adult Zoe

10:00 play
10:00 over Ann Lee
10:04 over Bea
10:08 over Ann Lee
10:12 over Bea
10:16 over Dee
# Ann changes ends, and it's still the same spell.
10:20 over Ann Lee
10:21 off Eve
10:24 over Dee
10:28 over Ann Lee
10:32 over Dee
10:35 on Eve
10:36 ball Cat
10:37 wide Cat
10:38 injured Cat
10:38 off-excused Cat
10:40 stoppage
