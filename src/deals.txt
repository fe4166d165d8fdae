plan 3 ada 2 omar 14 gymbag priya 7 lunch zeke 9 satchel
plan 4 ada 1 bike omar 14 gymbag priya 10 lunch zeke 5
plan 3 ada 8 omar 4 gymbag dog priya 4 zeke 2
plan 5 ada 11 case bike omar 7 gymbag dog priya 1 zeke 6 satchel
plan 3 ada 8 bike omar 14 gymbag zeke 4
plan 3 ada 15 case omar 15 priya 5 lunch zeke 4 satchel
plan 3 ada 9 case omar 15 gymbag dog zeke 3 satchel
plan 4 ada 8 case bike omar 10 gymbag dog zeke 6 satchel
plan 4 ada 15 omar 5 gymbag dog priya 2 lunch zeke 12 satchel
plan 3 omar 6 gymbag priya 4 lunch zeke 13 satchel
plan 4 ada 8 bike omar 15 dog priya 2 zeke 8 satchel
plan 4 ada 12 bike omar 13 gymbag dog priya 2 lunch zeke 4
plan 3 ada 12 case omar 6 dog priya 6 zeke 12 satchel
plan 4 ada 10 case bike omar 6 priya 13 lunch zeke 2 satchel
plan 3 ada 8 bike omar 6 dog zeke 12
plan 3 ada 7 case omar 8 gymbag priya 15 lunch zeke 2
plan 3 ada 10 case priya 15 lunch zeke 1
plan 5 ada 6 bike omar 9 gymbag dog priya 2 lunch zeke 6 satchel
plan 3 ada 10 case omar 5 priya 6 zeke 5 satchel
plan 3 ada 10 bike omar 2 dog priya 7 lunch
plan 5 ada 5 case bike omar 7 gymbag dog zeke 4 satchel
plan 5 ada 4 bike omar 10 gymbag dog priya 11 lunch zeke 8 satchel
plan 3 ada 12 bike omar 12 dog priya 14 zeke 3
plan 5 ada 1 case omar 2 gymbag dog priya 8 lunch zeke 9 satchel
plan 4 ada 5 case bike omar 14 priya 7 zeke 9 satchel
plan 3 ada 11 case omar 4 gymbag priya 7 zeke 2 satchel
plan 4 ada 12 case bike omar 1 dog zeke 10 satchel
plan 4 ada 4 case omar 3 gymbag dog priya 14 zeke 10 satchel
plan 4 ada 14 case bike omar 5 dog priya 5 lunch zeke 8
plan 4 ada 5 bike omar 1 dog priya 12 lunch zeke 15 satchel
plan 4 ada 4 bike omar 14 gymbag dog priya 2 lunch
plan 4 ada 11 bike omar 2 gymbag dog priya 6 zeke 9 satchel
plan 4 ada 2 case bike omar 10 dog priya 12
plan 3 ada 5 case omar 12 gymbag dog zeke 11
plan 4 ada 9 bike omar 10 gymbag dog priya 6 lunch zeke 2
plan 4 ada 9 case bike omar 5 dog priya 2 lunch zeke 4
plan 4 ada 8 case bike omar 4 gymbag dog priya 5 zeke 9 satchel
plan 4 ada 10 case bike omar 2 gymbag priya 7 lunch zeke 4 satchel
plan 3 ada 4 case bike priya 10 lunch zeke 12
plan 3 ada 8 case omar 4 gymbag priya 13 zeke 6 satchel
plan 5 ada 4 case bike omar 15 gymbag priya 4 lunch zeke 12 satchel
plan 4 ada 8 case bike omar 10 gymbag priya 15 lunch zeke 3
plan 4 ada 9 case omar 15 gymbag dog priya 12 lunch zeke 2 satchel
plan 4 ada 10 bike omar 13 gymbag dog priya 7 lunch zeke 3 satchel
plan 4 ada 8 bike omar 13 dog priya 15 lunch zeke 1
plan 3 ada 7 bike omar 15 gymbag priya 4
plan 5 ada 13 case bike omar 10 dog priya 2 lunch zeke 10
plan 3 ada 2 case omar 12 dog priya 5 zeke 12 satchel
plan 3 ada 4 case omar 15 dog zeke 14 satchel
plan 3 ada 2 omar 10 gymbag priya 7 lunch zeke 5
plan 5 ada 3 case bike omar 11 dog priya 7 lunch zeke 11 satchel
plan 3 ada 13 case omar 1 dog zeke 15 satchel
plan 3 ada 8 bike omar 12 zeke 7 satchel
plan 3 ada 14 case omar 7 priya 13 zeke 3 satchel
plan 3 ada 7 omar 7 gymbag dog priya 5 lunch zeke 12
plan 5 ada 1 bike omar 6 gymbag dog priya 12 lunch zeke 11 satchel
plan 4 ada 6 case bike omar 15 gymbag dog priya 8 lunch zeke 14
plan 4 ada 10 omar 2 gymbag dog priya 1 lunch zeke 8 satchel
plan 3 ada 10 case omar 13 gymbag priya 1 zeke 11
plan 3 ada 4 omar 14 gymbag dog priya 3 lunch
plan 3 ada 10 omar 8 dog priya 14 zeke 4 satchel
plan 4 ada 12 bike omar 9 dog priya 1 lunch zeke 6 satchel
plan 5 ada 5 bike omar 14 gymbag dog priya 4 lunch zeke 6 satchel
plan 4 ada 13 case bike omar 5 gymbag priya 14 lunch zeke 3 satchel
plan 4 ada 7 case bike omar 8 dog priya 4 lunch
plan 3 ada 14 case bike omar 4 priya 2 lunch
plan 4 ada 12 bike omar 2 gymbag dog zeke 10 satchel
plan 3 ada 14 case omar 6 gymbag priya 4 zeke 3 satchel
plan 4 ada 8 case bike omar 11 gymbag dog priya 1 lunch zeke 9
plan 4 ada 6 case bike omar 10 gymbag dog zeke 11 satchel
plan 3 ada 8 omar 2 dog priya 10 lunch zeke 2 satchel
plan 4 ada 5 bike omar 14 dog priya 15 lunch zeke 4 satchel
plan 3 ada 5 case omar 13 gymbag priya 14 zeke 5 satchel
plan 4 ada 6 bike omar 10 gymbag dog priya 8 lunch zeke 3 satchel
plan 3 ada 9 case bike omar 4 priya 6 lunch
plan 3 ada 7 case bike omar 7 priya 8 zeke 11
plan 3 ada 7 case bike omar 5 zeke 6
plan 4 ada 9 bike omar 4 dog priya 9 zeke 4 satchel
plan 5 ada 15 bike omar 9 gymbag dog priya 1 lunch zeke 4 satchel
plan 4 ada 6 bike omar 10 gymbag dog priya 3 zeke 6 satchel
plan 3 omar 1 dog priya 8 lunch zeke 10 satchel
plan 3 ada 2 omar 1 dog priya 11 zeke 10 satchel
plan 3 ada 14 case omar 11 dog zeke 3 satchel
plan 5 ada 11 case bike omar 6 gymbag dog priya 3 zeke 2 satchel
plan 4 ada 3 case omar 7 gymbag dog priya 12 zeke 1
plan 3 ada 14 bike omar 6 gymbag zeke 2 satchel
plan 3 ada 10 omar 11 priya 5 lunch zeke 3 satchel
plan 4 ada 12 case omar 1 gymbag dog zeke 9 satchel
plan 3 ada 13 case omar 14 dog priya 1 zeke 13
plan 5 ada 13 case bike omar 12 gymbag dog priya 2 lunch zeke 10
plan 4 ada 7 bike omar 13 gymbag dog priya 2 lunch
plan 4 ada 8 bike omar 1 gymbag dog priya 8 zeke 3
plan 4 ada 6 bike omar 11 dog priya 2 zeke 5 satchel
plan 4 ada 15 case bike omar 7 gymbag zeke 3 satchel
plan 4 ada 6 bike omar 14 dog priya 1 lunch zeke 11 satchel
plan 4 ada 11 case omar 14 dog priya 9 zeke 1
plan 5 ada 6 case bike omar 13 gymbag dog priya 15 zeke 2 satchel
plan 4 ada 10 bike omar 1 dog priya 1 zeke 13 satchel
plan 4 ada 15 case bike omar 15 gymbag dog priya 2 lunch zeke 15
plan 3 ada 12 omar 5 gymbag priya 11 lunch zeke 3
plan 3 ada 9 case omar 10 gymbag priya 1 lunch zeke 13 satchel
plan 3 ada 10 case bike omar 7 priya 8 lunch zeke 13 satchel
plan 3 ada 10 case omar 1 gymbag dog priya 15 lunch zeke 13
plan 3 ada 8 case bike omar 12 gymbag priya 2 zeke 13 satchel
plan 3 ada 4 case omar 10 gymbag dog priya 11 lunch zeke 8 satchel
plan 3 ada 7 bike omar 12 gymbag priya 9 lunch zeke 11
plan 3 ada 6 case bike omar 7 gymbag priya 9 lunch zeke 14
plan 3 ada 15 case omar 11 dog priya 3 lunch zeke 7 satchel
plan 4 ada 2 case bike omar 12 gymbag priya 11 lunch zeke 8 satchel
plan 3 ada 10 bike omar 9 gymbag priya 4 lunch zeke 8
plan 3 ada 11 bike omar 11 dog priya 1 lunch zeke 4
plan 2 omar 15 gymbag priya 11 lunch zeke 4
plan 3 ada 10 bike omar 1 dog priya 7 lunch zeke 15
plan 3 ada 10 case omar 3 gymbag dog priya 2 zeke 11
plan 3 ada 4 bike omar 15 priya 14 lunch zeke 14 satchel
plan 3 ada 9 bike omar 10 gymbag dog priya 14 lunch zeke 2
plan 3 ada 14 case omar 5 gymbag dog priya 9 lunch zeke 8 satchel
plan 3 ada 7 omar 9 gymbag dog priya 3 lunch zeke 9 satchel
plan 3 ada 12 case bike omar 7 gymbag dog zeke 14 satchel
plan 3 ada 11 case omar 4 gymbag dog priya 5 zeke 12 satchel
plan 3 ada 2 case omar 14 gymbag priya 8 lunch zeke 13 satchel
plan 3 ada 3 case omar 13 gymbag dog priya 9 lunch zeke 2
plan 3 ada 13 case bike omar 15 gymbag priya 1 zeke 6
plan 3 ada 7 omar 13 gymbag dog priya 3 lunch zeke 2
plan 2 ada 12 priya 1 lunch zeke 14 satchel
plan 4 ada 11 case bike omar 3 gymbag dog priya 5 lunch
plan 3 ada 5 bike omar 9 priya 12 lunch zeke 12 satchel
plan 3 ada 15 case bike omar 4 dog priya 7 zeke 12 satchel
plan 3 ada 7 case omar 15 gymbag dog priya 12 zeke 3 satchel
plan 3 ada 5 case bike omar 7 gymbag dog priya 10
plan 3 ada 11 case bike omar 5 gymbag priya 10 zeke 10 satchel
plan 3 ada 3 case omar 10 gymbag dog priya 11 zeke 5 satchel
plan 3 ada 7 case omar 9 gymbag priya 6 lunch zeke 9 satchel
plan 4 ada 3 case bike omar 15 gymbag dog priya 13 lunch zeke 11 satchel
plan 3 ada 15 bike omar 13 dog priya 1 zeke 5 satchel
plan 4 ada 15 case bike omar 15 gymbag priya 5 lunch zeke 1
plan 3 ada 14 case bike omar 8 gymbag dog priya 14 zeke 3
plan 2 ada 4 omar 15 dog priya 6 lunch
plan 3 ada 14 bike omar 10 gymbag priya 15 lunch zeke 1
plan 3 ada 8 case bike priya 2 lunch zeke 14
plan 3 ada 6 bike omar 8 gymbag dog priya 10 lunch zeke 7
plan 3 ada 14 bike priya 5 lunch zeke 4 satchel
plan 3 ada 13 bike omar 8 priya 5 lunch zeke 2 satchel
plan 3 ada 6 case omar 3 gymbag dog priya 14 lunch zeke 13
plan 2 ada 6 case omar 2 priya 11 lunch
plan 4 ada 8 case bike omar 5 gymbag dog priya 11 lunch zeke 8 satchel
plan 3 ada 7 case bike omar 10 dog zeke 3
plan 4 ada 4 case omar 14 gymbag dog priya 6 lunch zeke 2 satchel
plan 3 ada 11 case bike omar 15 priya 11 zeke 4 satchel
plan 3 ada 11 case omar 9 dog priya 10 lunch zeke 3 satchel
plan 3 ada 8 bike omar 9 gymbag dog priya 14 lunch zeke 5
plan 3 ada 10 case bike priya 4 lunch zeke 14 satchel
plan 3 ada 5 bike omar 8 gymbag dog priya 15 lunch zeke 8
plan 2 omar 15 gymbag priya 2 zeke 13 satchel
plan 3 ada 13 case bike omar 15 gymbag dog zeke 4 satchel
plan 3 ada 13 bike omar 12 priya 2 lunch zeke 10 satchel
plan 3 ada 11 case bike omar 3 dog priya 10 zeke 7 satchel
plan 3 ada 7 case bike omar 7 gymbag dog priya 11 lunch
plan 3 ada 3 bike omar 12 gymbag dog priya 14 zeke 12
plan 3 ada 5 omar 15 gymbag dog priya 2 lunch zeke 15 satchel
plan 3 ada 15 case omar 3 gymbag dog priya 13 lunch zeke 8
plan 3 ada 10 bike omar 8 gymbag priya 4 lunch zeke 2
plan 4 ada 3 case bike omar 11 gymbag dog priya 13 lunch zeke 14 satchel
plan 3 ada 11 case omar 13 gymbag dog priya 4 lunch zeke 3 satchel
plan 3 ada 4 case bike omar 5 gymbag priya 12 zeke 15 satchel
plan 4 ada 5 case bike omar 14 gymbag dog priya 11 lunch zeke 12 satchel
plan 5 ada 4 case bike omar 10 gymbag dog zeke 9 satchel
plan 2 omar 8 gymbag priya 15 zeke 6 satchel
plan 3 ada 6 bike omar 12 gymbag dog priya 14 zeke 2
plan 3 ada 6 case bike omar 11 priya 14 lunch zeke 5
plan 4 ada 2 case bike omar 10 gymbag dog priya 14 lunch zeke 8
plan 4 ada 8 case bike omar 1 gymbag dog priya 12 lunch zeke 13 satchel
plan 3 ada 10 case omar 3 gymbag priya 6 lunch zeke 13 satchel
plan 3 ada 1 case omar 15 gymbag dog priya 13 lunch zeke 14 satchel
plan 3 ada 10 case bike omar 15 dog priya 1 lunch
plan 3 ada 14 case omar 5 gymbag dog priya 4 lunch zeke 12 satchel
plan 4 ada 2 case bike omar 11 gymbag dog priya 6 lunch zeke 14
plan 3 ada 9 bike omar 7 gymbag dog priya 2 lunch
plan 4 ada 3 bike omar 15 gymbag dog priya 5 lunch zeke 13 satchel
plan 3 ada 8 case bike omar 10 dog priya 5 lunch
plan 3 ada 10 case bike omar 10 dog zeke 5 satchel
plan 3 ada 5 bike omar 13 gymbag priya 2 zeke 12 satchel
plan 3 ada 11 case bike omar 4 gymbag dog zeke 14
plan 3 ada 7 case bike omar 15 gymbag dog priya 1
plan 3 ada 6 case omar 15 dog priya 1 lunch zeke 15
plan 4 ada 11 case bike omar 10 gymbag dog priya 8 lunch zeke 1
plan 3 ada 9 bike omar 1 gymbag dog priya 15 lunch
plan 4 ada 8 case bike omar 15 gymbag dog priya 9 lunch zeke 5 satchel
plan 3 ada 9 case omar 10 gymbag priya 4 lunch zeke 6 satchel
plan 3 ada 8 bike omar 13 dog priya 6 zeke 9 satchel
plan 3 ada 13 case omar 1 gymbag dog priya 9 zeke 13 satchel
plan 4 ada 4 case bike omar 10 gymbag zeke 9 satchel
plan 3 ada 6 bike priya 15 lunch zeke 4 satchel
plan 3 ada 15 case bike omar 4 dog priya 10 zeke 1
plan 3 ada 11 case bike omar 9 priya 2 zeke 13 satchel
plan 3 ada 3 case bike omar 4 dog priya 13 lunch zeke 13
plan 3 ada 7 case bike omar 3 gymbag priya 13 lunch
plan 3 ada 12 bike omar 14 dog priya 10 lunch zeke 1
plan 3 ada 13 bike omar 3 gymbag dog priya 3 zeke 12 satchel
plan 4 ada 9 case bike omar 13 gymbag dog priya 12 lunch zeke 1
plan 2 ada 8 omar 14 dog priya 11 lunch zeke 4 satchel
plan 2 ada 9 case omar 10 gymbag priya 9 zeke 4
plan 2 omar 13 gymbag dog priya 15 zeke 5 satchel
plan 3 ada 15 case omar 4 gymbag dog priya 12 lunch zeke 4 satchel
plan 2 ada 12 case omar 13 dog priya 10 zeke 3 satchel
plan 3 ada 14 case bike omar 2 gymbag dog priya 15 lunch zeke 7
plan 2 ada 4 omar 14 gymbag dog priya 7 zeke 7
plan 2 ada 9 case priya 9 lunch zeke 11 satchel
plan 2 ada 6 omar 11 gymbag dog priya 11 lunch
plan 2 ada 12 case omar 15 dog priya 6 zeke 6
plan 3 ada 8 case bike omar 12 gymbag priya 14 lunch zeke 7 satchel
plan 3 ada 12 case bike omar 8 gymbag dog priya 9 zeke 13 satchel
plan 3 ada 14 case bike omar 12 gymbag dog priya 5 lunch zeke 10
plan 3 ada 4 case bike omar 13 dog priya 10 lunch zeke 15 satchel
plan 3 ada 12 bike omar 12 gymbag dog priya 10 lunch zeke 4 satchel
plan 2 ada 8 omar 14 gymbag dog priya 11 lunch zeke 15
plan 2 ada 15 case omar 15 gymbag priya 12 lunch zeke 2
plan 2 ada 7 omar 14 gymbag dog priya 7 zeke 10
plan 2 ada 14 case omar 15 dog priya 7 lunch zeke 3
plan 2 ada 10 case omar 12 gymbag dog priya 11 lunch
plan 2 ada 11 case omar 10 priya 14 lunch zeke 14 satchel
plan 3 ada 14 case bike omar 3 gymbag dog priya 5
plan 3 ada 15 case bike omar 12 dog priya 10 lunch zeke 11 satchel
plan 2 ada 8 case omar 15 priya 10 lunch zeke 10
plan 2 ada 14 omar 8 gymbag priya 10 zeke 12 satchel
plan 2 ada 11 omar 13 gymbag dog priya 11 zeke 8 satchel
plan 3 ada 7 case bike omar 10 gymbag dog priya 15 zeke 13 satchel
plan 3 ada 13 case bike omar 13 gymbag priya 7 lunch zeke 5 satchel
plan 3 ada 13 case bike omar 2 dog priya 6 lunch zeke 14 satchel
plan 3 ada 12 case bike omar 6 gymbag dog priya 13 lunch zeke 11
plan 2 ada 12 case omar 9 dog priya 8 zeke 15
plan 3 ada 10 case bike omar 14 gymbag priya 4 lunch zeke 1
plan 2 ada 6 omar 13 gymbag dog priya 6 lunch
plan 2 ada 10 omar 12 gymbag dog priya 15 lunch zeke 3
plan 2 ada 3 omar 15 dog priya 15 lunch zeke 10 satchel
plan 2 ada 15 case omar 10 dog zeke 15 satchel
plan 2 ada 11 omar 3 gymbag dog priya 11 lunch
plan 2 ada 14 case omar 11 gymbag priya 10 zeke 15 satchel
plan 2 ada 14 case omar 10 dog priya 1 lunch
plan 2 ada 11 case omar 12 gymbag priya 11 zeke 13 satchel
plan 2 ada 11 case omar 15 dog priya 12 lunch zeke 6 satchel
plan 3 ada 13 case bike omar 12 dog priya 13 lunch zeke 1
plan 2 ada 8 case omar 14 gymbag dog zeke 12
plan 2 ada 6 omar 12 dog priya 12 lunch zeke 11
plan 2 ada 4 omar 15 gymbag dog priya 13 zeke 5
plan 3 ada 6 bike omar 12 gymbag dog priya 10 lunch zeke 11 satchel
plan 3 ada 7 case bike omar 13 gymbag priya 10 lunch zeke 1
plan 3 ada 14 case bike omar 3 gymbag priya 4 lunch zeke 15 satchel
plan 2 ada 15 omar 14 gymbag dog priya 3 lunch zeke 11
plan 2 ada 6 case omar 10 dog priya 11 lunch
plan 3 ada 15 case bike omar 14 gymbag dog priya 5 zeke 5 satchel
plan 2 ada 9 omar 13 gymbag dog priya 4 lunch
plan 2 ada 12 omar 6 gymbag priya 10 zeke 4 satchel
plan 3 ada 3 case bike omar 15 gymbag dog priya 10 zeke 8 satchel
plan 3 ada 12 case bike omar 6 gymbag priya 2 lunch zeke 14
plan 2 ada 3 omar 14 gymbag priya 11 zeke 8 satchel
plan 3 ada 10 case bike omar 14 dog priya 9 lunch zeke 2 satchel
plan 3 ada 10 case bike omar 12 gymbag dog priya 5 zeke 14 satchel
plan 3 ada 15 case bike omar 13 dog priya 4 lunch zeke 11 satchel
plan 2 ada 5 omar 13 dog priya 13 zeke 5 satchel
plan 3 ada 5 case bike omar 14 gymbag priya 12 lunch zeke 9 satchel
plan 2 ada 11 omar 6 dog priya 12 zeke 14 satchel
plan 2 ada 6 case priya 11 lunch zeke 9 satchel
plan 2 ada 12 omar 4 priya 7 lunch zeke 13 satchel
plan 3 ada 14 bike omar 9 gymbag dog priya 3 lunch zeke 14 satchel
plan 2 ada 14 case omar 13 gymbag priya 10 zeke 3 satchel
plan 3 ada 7 case bike omar 8 gymbag dog priya 15 lunch zeke 15 satchel
plan 2 ada 13 omar 11 priya 2 lunch zeke 8 satchel
plan 3 ada 14 case bike omar 10 gymbag priya 12 lunch zeke 1
plan 2 ada 3 case omar 14 gymbag priya 12 zeke 8
plan 3 ada 13 case bike omar 8 gymbag priya 8 lunch zeke 14 satchel
plan 2 ada 9 omar 11 gymbag dog zeke 8 satchel
plan 3 ada 15 case bike omar 14 gymbag dog priya 4 zeke 3 satchel
plan 2 ada 11 omar 9 gymbag priya 15 zeke 6 satchel
plan 3 ada 11 case omar 13 gymbag dog priya 1 lunch zeke 6
plan 2 ada 13 case omar 7 dog priya 12 zeke 5
plan 2 ada 6 case omar 14 dog priya 12 lunch zeke 7
plan 4 ada 15 case bike omar 5 gymbag dog priya 8 lunch zeke 7 satchel
plan 2 ada 8 case omar 12 gymbag priya 4 lunch
plan 3 ada 12 case bike omar 11 gymbag priya 4 lunch zeke 15 satchel
plan 3 ada 12 bike omar 6 gymbag dog priya 9 lunch zeke 14 satchel
plan 2 ada 6 case omar 12 gymbag priya 7 lunch
plan 2 ada 15 case omar 2 dog priya 14 zeke 10 satchel
plan 3 ada 13 case bike omar 4 gymbag priya 12 lunch zeke 6 satchel
plan 2 ada 9 omar 15 gymbag dog priya 7 lunch zeke 11
plan 3 ada 9 bike omar 7 gymbag dog priya 12 lunch zeke 14 satchel
plan 3 ada 4 case bike omar 14 dog priya 11 lunch zeke 9 satchel
plan 3 ada 11 bike omar 15 gymbag dog priya 13 lunch zeke 1
plan 2 ada 6 case omar 14 dog priya 11 lunch zeke 15
plan 2 ada 12 omar 9 dog priya 11 lunch zeke 8
plan 2 ada 12 case omar 13 gymbag dog priya 1
plan 3 ada 6 case omar 15 gymbag dog priya 5 lunch zeke 14
plan 2 ada 12 omar 1 gymbag priya 15 lunch zeke 14 satchel
plan 3 ada 5 bike omar 9 gymbag dog priya 13 lunch zeke 15 satchel
plan 3 ada 15 case bike omar 3 dog priya 5 lunch
plan 3 ada 9 case bike omar 13 gymbag dog priya 13 lunch zeke 9 satchel
plan 2 ada 11 case omar 3 gymbag priya 14 lunch zeke 14
plan 3 ada 9 case bike omar 5 gymbag priya 12 lunch zeke 15 satchel
plan 3 ada 9 case bike omar 13 gymbag dog priya 10 lunch zeke 2 satchel
plan 3 ada 6 case bike omar 7 gymbag dog priya 13 zeke 14
