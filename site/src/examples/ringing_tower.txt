.........#.#.#.#.#..........
.........#########..........
.........#########..........
.........#.......#..........
.........#.......#..........
.........#.......#..........
.........#.......#..........
.........#.......#..........
.........#########..........
.........#.......#..........
.........#.......#..........
.........#.......#..........
.........#.......#..........
.........#.......#..........
.........#########..........
..........#ooooo#...........
..........#oo#oo#...........
..........#o#.#o#...........
..........#o#.#o#...........
..........#o###o#...........
..........#ooooo#...........
..........#ooooo#...........
..........#ooooo#...........
..........#ooooo#...........
.........#########..........
..........#ooooo#...........
..........#ooooo#...........
..........#oo#oo#...........
..........#o#.#o#...........
..........#o#.#o#...........
..........#o###o#...........
..........#ooooo#...........
..........#ooooo#...........
..........#ooooo#...........
..........#ooooo#...........
..........#ooooo#...........
..........#ooooo#...........
..........#o###o#...........
..........#o#.#o#...........
..........#o#.#o#...........
..........#o#.#o#...........
..........###.###...........
