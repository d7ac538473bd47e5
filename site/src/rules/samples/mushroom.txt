................................
................................
............11111111............
.........11155555555111.........
.......115555555555555511.......
......15555555555555555551......
.....1555555555555222255551.....
....155522225555552222555561....
...15552222225555522225556661...
...15552222225555522225556661...
..1555522222255555555555666661..
..1555522222255555555555666661..
..1555552222555555552222666661..
.155555555555555555522226666661.
.165555555555555555522226666661.
.166655555555555555622226666661.
.166666555555555566666666666661.
.166666666666666666666666666661.
..1666666666666666666666666661..
...11111111111111111111111111...
...........1333333331...........
...........1333333331...........
..........122222223331..........
..........122222223331..........
..........122222223331..........
..........122222223331..........
..........122222223331..........
..........122222223331..........
...........1222222331...........
............11111111............
................................
................................
