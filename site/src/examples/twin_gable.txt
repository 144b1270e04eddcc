........#..........#........
.......###........###.......
.......###........###.......
.......###........###.......
.......#####...######.......
.......###........###.......
.......###........###.......
.......###........###.......
.......###........###.......
.......###........###.......
.......###........###.......
......################......
.......#oooooooooooo#.......
.......#oooooooooooo#.......
.......#oooo####oooo#.......
.......#ooo##..##ooo#.......
.......#ooo#....#ooo#.......
.......#ooo#....#ooo#.......
.......#ooo#....#ooo#.......
.......#ooo######ooo#.......
.......#oooooooooooo#.......
.......#oooooooooooo#.......
.......#oooooooooooo#.......
.......#oooo####oooo#.......
.......#ooo##..##ooo#.......
.......#ooo#....#ooo#.......
.......#ooo#....#ooo#.......
.......#ooo#....#ooo#.......
.......#ooo#....#ooo#.......
......######....######......
