{"name":"Rocket","colors":[{"ink":1,"hex":"#1f1b33"},{"ink":2,"hex":"#ffffff"},{"ink":3,"hex":"#c9d1e3"},{"ink":4,"hex":"#7d86a8"},{"ink":5,"hex":"#ef4b57"},{"ink":6,"hex":"#b02a4f"},{"ink":7,"hex":"#ff9538"},{"ink":8,"hex":"#ffdc5e"},{"ink":9,"hex":"#3577d9"},{"ink":10,"hex":"#8fe0f5"},{"ink":11,"hex":"#4cb868"},{"ink":12,"hex":"#8a5a44"}],"rows":["................................................",".......................11.......................","......................1561......................",".....................155661.....................","....................15556661....................","...................1555556661.........7.........","..................155555556661..................",".................15555555556661.................",".......7.........15555555556661.................",".......7........1555555555556661................",".....77777......1555555555556661................",".......7.......111111111111111111...............",".......7.......122222222222223331...............","...............122222222222223331...............","..............12222222222222223331......7.......","..............12222222111122223331......7.......","..............12222211aaaa11223331....77777.....","..............1222221aaaaa91223331......7.......","..............122221aaaaa999123331......7.......","..............122221aaaa9999123331..............","..............122221aaa99999123331..............","..............122221aa999999123331..............","..............12222219999991223331..............","..............12222211999911223331..............",".............1122222221111222233311.............","............151222222222222222333161............","...........15512222222222222223331661...........","..........1555512222222222222333166661..........",".........155555122222222222223331666661.........","........15555551222222222222233316666661........","........15555551222222222222233316666661........",".......1555555551222222222223331666666661.......",".......1555555551222222222223331666666661.......",".......1555555551111111111111111666666661.......",".......155555551..144444444441..166666661.......",".......15555551...144444444441...16666661.......",".......1555551....144444444441....1666661.......",".......155551.....111111111111.....166661.......",".......15551.......7788888877.......16661.......",".......1551........7788888877........1661.......","........11.........7788888877.........11........","....................77888877....................","....................77888877....................",".....................778877.....................",".....................777777.....................","......................7777......................",".......................77.......................","................................................"],"retouches":[{"side":16,"x":7,"y":1,"ink":5},{"side":16,"x":8,"y":1,"ink":6},{"side":16,"x":12,"y":1,"ink":0},{"side":16,"x":6,"y":2,"ink":5},{"side":16,"x":8,"y":2,"ink":5},{"side":16,"x":9,"y":2,"ink":6},{"side":16,"x":6,"y":3,"ink":5},{"side":16,"x":7,"y":3,"ink":5},{"side":16,"x":8,"y":3,"ink":5},{"side":16,"x":9,"y":3,"ink":6},{"side":16,"x":13,"y":4,"ink":0},{"side":16,"x":6,"y":5,"ink":2},{"side":16,"x":7,"y":5,"ink":2},{"side":16,"x":8,"y":5,"ink":2},{"side":16,"x":9,"y":5,"ink":2},{"side":16,"x":12,"y":5,"ink":0},{"side":16,"x":13,"y":5,"ink":0},{"side":16,"x":14,"y":5,"ink":0},{"side":16,"x":6,"y":6,"ink":2},{"side":16,"x":9,"y":6,"ink":2},{"side":16,"x":13,"y":6,"ink":0},{"side":16,"x":6,"y":7,"ink":2},{"side":16,"x":9,"y":7,"ink":2},{"side":16,"x":7,"y":8,"ink":2},{"side":16,"x":8,"y":8,"ink":2},{"side":16,"x":9,"y":9,"ink":3},{"side":16,"x":3,"y":12,"ink":5},{"side":16,"x":6,"y":12,"ink":7},{"side":16,"x":7,"y":12,"ink":8},{"side":16,"x":8,"y":12,"ink":8},{"side":16,"x":9,"y":12,"ink":7},{"side":16,"x":12,"y":12,"ink":6}]}
