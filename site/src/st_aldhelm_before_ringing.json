{
  "designs": [
    {
      "name": "As found",
      "tower": {
        "picture": [
          ".............#..............",
          "............###.............",
          "............###.............",
          "...........#####............",
          "...........#####............",
          "..........###.###...........",
          "..........#######...........",
          ".........#########..........",
          ".......#############........",
          "........###########.........",
          "........##.......##.........",
          "........##.......##.........",
          "........##.......##.........",
          "........##.......##.........",
          "........##.......##.........",
          "........##.......##.........",
          ".......#############........",
          "........#ooooooooo#.........",
          "........#ooo###ooo#.........",
          "........#oo##.##oo#.........",
          "........#oo#...#oo#.........",
          "........#oo#...#oo#.........",
          "........#oo#...#oo#.........",
          "........#oo#####oo#.........",
          "........#ooooooooo#.........",
          "........#ooooooooo#.........",
          ".......#############........",
          "........#ooooooooo#.........",
          "........#ooo###ooo#.........",
          "........#ooo#.#ooo#.........",
          "........#ooo#.#ooo#.........",
          "........#ooo#.#ooo#.........",
          "........#ooo###ooo#.........",
          "........#ooooooooo~.........",
          "........#oooooooo~~.........",
          ".......##########~~~........",
          "........#ooooooo~~~.........",
          "........#ooo###o~~~.........",
          "........#oo##.##o~~.........",
          "........#oo#...#o~~.........",
          "........#oo#...#o~~.........",
          "........#oo#...#oo~.........",
          "........#oo#...#oo#.........",
          ".......#####...#####........",
          ".......#####...#####........"
        ],
        "bells": [
          {
            "level": 35,
            "column": 11,
            "bell": "tenor"
          },
          {
            "level": 35,
            "column": 15,
            "bell": "tenor"
          }
        ]
      },
      "matched": {
        "materials": [],
        "bells": []
      }
    },
    {
      "name": "New stone",
      "tower": {
        "picture": [
          ".............#..............",
          "............###.............",
          "............###.............",
          "...........#####............",
          "...........#####............",
          "..........###.###...........",
          "..........#######...........",
          ".........#########..........",
          ".......#############........",
          "........###########.........",
          "........##.......##.........",
          "........##.......##.........",
          "........##.......##.........",
          "........##.......##.........",
          "........##.......##.........",
          "........##.......##.........",
          ".......#############........",
          "........#ooooooooo#.........",
          "........#ooo###ooo#.........",
          "........#oo##.##oo#.........",
          "........#oo#...#oo#.........",
          "........#oo#...#oo#.........",
          "........#oo#...#oo#.........",
          "........#oo#####oo#.........",
          "........#ooooooooo#.........",
          "........#ooooooooo#.........",
          ".......#############........",
          "........#ooooooooo#.........",
          "........#ooo###ooo#.........",
          "........#ooo#.#ooo#.........",
          "........#ooo#.#ooo#.........",
          "........#ooo#.#ooo#.........",
          "........#ooo###ooo#.........",
          "........#ooooooooo#.........",
          "........#oooooooo##.........",
          ".......#############........",
          "........#ooooooo###.........",
          "........#ooo###o###.........",
          "........#oo##.##o##.........",
          "........#oo#...#o##.........",
          "........#oo#...#o##.........",
          "........#oo#...#oo#.........",
          "........#oo#...#oo#.........",
          ".......#####...#####........",
          ".......#####...#####........"
        ],
        "bells": [
          {
            "level": 35,
            "column": 11,
            "bell": "tenor"
          },
          {
            "level": 35,
            "column": 15,
            "bell": "tenor"
          }
        ]
      },
      "matched": {
        "materials": [],
        "bells": []
      }
    },
    {
      "name": "Buttress",
      "tower": {
        "picture": [
          ".............#..............",
          "............###.............",
          "............###.............",
          "...........#####............",
          "...........#####............",
          "..........###.###...........",
          "..........#######...........",
          ".........#########..........",
          ".......#############........",
          "........###########.........",
          "........##.......##.........",
          "........##.......##.........",
          "........##.......##.........",
          "........##.......##.........",
          "........##.......##.........",
          "........##.......##.........",
          ".......#############........",
          "........#ooooooooo#.........",
          "........#ooo###ooo#.........",
          "........#oo##.##oo#.........",
          "........#oo#...#oo#.........",
          "........#oo#...#oo#.........",
          "........#oo#...#oo#.........",
          "........#oo#####oo#.........",
          "........#ooooooooo#.........",
          "........#ooooooooo#.........",
          ".......#############........",
          "........#ooooooooo#.........",
          "........#ooo###ooo#.........",
          "........#ooo#.#ooo#.........",
          "........#ooo#.#ooo#.........",
          "........#ooo#.#ooo#.........",
          "........#ooo###ooo##........",
          "........#ooooooooo~#........",
          "........#oooooooo~~#........",
          ".......##########~~#........",
          "........#ooooooo~~~#........",
          "........#ooo###o~~~#........",
          "........#oo##.##o~~##.......",
          "........#oo#...#o~~##.......",
          "........#oo#...#o~~##.......",
          "........#oo#...#oo~##.......",
          "........#oo#...#oo###.......",
          ".......#####...######.......",
          ".......#####...######......."
        ],
        "bells": [
          {
            "level": 35,
            "column": 11,
            "bell": "tenor"
          },
          {
            "level": 35,
            "column": 15,
            "bell": "tenor"
          }
        ]
      },
      "matched": {
        "materials": [],
        "bells": []
      }
    },
    {
      "name": "Spire off",
      "tower": {
        "picture": [
          ".......#############........",
          "........###########.........",
          "........##.......##.........",
          "........##.......##.........",
          "........##.......##.........",
          "........##.......##.........",
          "........##.......##.........",
          "........##.......##.........",
          ".......#############........",
          "........#ooooooooo#.........",
          "........#ooo###ooo#.........",
          "........#oo##.##oo#.........",
          "........#oo#...#oo#.........",
          "........#oo#...#oo#.........",
          "........#oo#...#oo#.........",
          "........#oo#####oo#.........",
          "........#ooooooooo#.........",
          "........#ooooooooo#.........",
          ".......#############........",
          "........#ooooooooo#.........",
          "........#ooo###ooo#.........",
          "........#ooo#.#ooo#.........",
          "........#ooo#.#ooo#.........",
          "........#ooo#.#ooo#.........",
          "........#ooo###ooo#.........",
          "........#ooooooooo~.........",
          "........#oooooooo~~.........",
          ".......##########~~~........",
          "........#ooooooo~~~.........",
          "........#ooo###o~~~.........",
          "........#oo##.##o~~.........",
          "........#oo#...#o~~.........",
          "........#oo#...#o~~.........",
          "........#oo#...#oo~.........",
          "........#oo#...#oo#.........",
          ".......#####...#####........",
          ".......#####...#####........"
        ],
        "bells": [
          {
            "level": 35,
            "column": 11,
            "bell": "tenor"
          },
          {
            "level": 35,
            "column": 15,
            "bell": "tenor"
          }
        ]
      },
      "matched": {
        "materials": [],
        "bells": []
      }
    }
  ],
  "shown": 0,
  "conditions": {
    "lean": 70,
    "wind": 100
  }
}
