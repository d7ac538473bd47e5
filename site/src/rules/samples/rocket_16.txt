.......11.......
......1561......
..7..155561.....
.777.155561.....
..7..122231.....
....12222231....
....122a9231....
....12299231....
....12222231....
...1512223161...
..155122231661..
..155111111661..
..151.7887.161..
..11..7887..11..
.......77.......
.......77.......
