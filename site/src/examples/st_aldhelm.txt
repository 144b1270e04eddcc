.............#..............
............###.............
............###.............
...........#####............
...........#####............
..........###.###...........
..........#######...........
.........#########..........
.......#############........
........###########.........
........##.......##.........
........##.......##.........
........##.......##.........
........##.......##.........
........##.......##.........
........##.......##.........
.......#############........
........#ooooooooo#.........
........#ooo###ooo#.........
........#oo##.##oo#.........
........#oo#...#oo#.........
........#oo#...#oo#.........
........#oo#...#oo#.........
........#oo#####oo#.........
........#ooooooooo#.........
........#ooooooooo#.........
.......#############........
........#ooooooooo#.........
........#ooo###ooo#.........
........#ooo#.#ooo#.........
........#ooo#.#ooo#.........
........#ooo#.#ooo#.........
........#ooo###ooo#.........
........#ooooooooo~.........
........#oooooooo~~.........
.......##########~~~........
........#ooooooo~~~.........
........#ooo###o~~~.........
........#oo##.##o~~.........
........#oo#...#o~~.........
........#oo#...#o~~.........
........#oo#...#oo~.........
........#oo#...#oo#.........
.......#####...#####........
.......#####...#####........
