................................................
.......................11.......................
......................1561......................
.....................155661.....................
....................15556661....................
...................1555556661.........7.........
..................155555556661..................
.................15555555556661.................
.......7.........15555555556661.................
.......7........1555555555556661................
.....77777......1555555555556661................
.......7.......111111111111111111...............
.......7.......122222222222223331...............
...............122222222222223331...............
..............12222222222222223331......7.......
..............12222222111122223331......7.......
..............12222211aaaa11223331....77777.....
..............1222221aaaaa91223331......7.......
..............122221aaaaa999123331......7.......
..............122221aaaa9999123331..............
..............122221aaa99999123331..............
..............122221aa999999123331..............
..............12222219999991223331..............
..............12222211999911223331..............
.............1122222221111222233311.............
............151222222222222222333161............
...........15512222222222222223331661...........
..........1555512222222222222333166661..........
.........155555122222222222223331666661.........
........15555551222222222222233316666661........
........15555551222222222222233316666661........
.......1555555551222222222223331666666661.......
.......1555555551222222222223331666666661.......
.......1555555551111111111111111666666661.......
.......155555551..144444444441..166666661.......
.......15555551...144444444441...16666661.......
.......1555551....144444444441....1666661.......
.......155551.....111111111111.....166661.......
.......15551.......7788888877.......16661.......
.......1551........7788888877........1661.......
........11.........7788888877.........11........
....................77888877....................
....................77888877....................
.....................778877.....................
.....................777777.....................
......................7777......................
.......................77.......................
................................................
