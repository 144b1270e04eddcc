.............#..............
............###.............
...........#####............
..........#######...........
...........#...#............
...........#...#............
...........#...#............
...........#...#............
...........#...#............
..........#######...........
...........#ooo#............
...........#ooo#............
...........#ooo#............
...........##.##............
...........##.##............
...........##.##............
...........#####............
...........#ooo#............
...........#ooo#............
...........#ooo#............
...........#ooo#............
...........#ooo#............
...........#ooo#............
..........#######...........
...........#ooo#............
...........#ooo#............
...........#ooo#............
...........##.##............
...........##.##............
...........##.##............
...........#####............
...........#ooo#............
...........#ooo#............
...........#ooo#............
...........#ooo#............
...........#ooo#............
...........#ooo#............
...........#####............
...........#ooo#............
...........#ooo#............
...........#ooo#............
...........#ooo#............
...........#ooo#............
...........#ooo#............
..........#######...........
..........#######...........
..........#######...........
