................................
.............111111.............
............17777771............
............17777771............
............17777771............
...........1111111111...........
..........133333333331..........
..........133333333331..........
...........1111111111...........
............1aaaaaa1............
............1aaaaaa1............
............1aaaaaa1............
............1aaaaaa1............
..........11aaaaaaaa11..........
.........1aaaaaaaa22aa1.........
........1aaaaaaaaa22aaa1........
.......1aaaaaaaaaaaaaaaa1.......
......1aaaaaaaaaaaaaaaaaa1......
......15555555555555555661......
.....1555555555555555556661.....
.....1555522555555555556661.....
.....1555522555555555566661.....
.....1555555555522555566661.....
.....1555555555522555666661.....
.....1555555555555555666661.....
......15555555555555666661......
......16555555555566666661......
.......166555555666666661.......
........1666666666666661........
.........11666666666611.........
...........1111111111...........
................................
