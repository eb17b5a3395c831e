# Four overs are left. Ann and Bea may have one each, and Cat two.
team Hawks
player adult Ann
player adult Bea
player adult Cat
player adult Dee
player adult Eve
team Owls
player adult Zoe

10:00 play
10:00 over Ann
10:04 over Bea
10:08 over Ann
10:12 over Bea
10:16 over Ann
10:20 over Dee
10:24 over Eve
10:28 over Dee
10:32 over Eve
10:36 over Dee
10:40 over Eve
10:44 over Cat
10:48 over Dee
10:52 over Cat
10:56 over Bea
11:00 over Eve
