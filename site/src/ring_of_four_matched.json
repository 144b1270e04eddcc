{
  "designs": [
    {
      "name": "As found",
      "tower": {
        "picture": [
          ".........#.#.#.#.#..........",
          ".........#########..........",
          ".........#########..........",
          ".........#.......#..........",
          ".........#.......#..........",
          ".........#.......#..........",
          ".........#.......#..........",
          ".........#.......#..........",
          ".........#########..........",
          ".........#.......#..........",
          ".........#.......#..........",
          ".........#.......#..........",
          ".........#.......#..........",
          ".........#.......#..........",
          ".........#########..........",
          "..........#ooooo#...........",
          "..........#oo#oo#...........",
          "..........#o#.#o#...........",
          "..........#o#.#o#...........",
          "..........#o###o#...........",
          "..........#ooooo#...........",
          "..........#ooooo#...........",
          "..........#ooooo#...........",
          "..........#ooooo#...........",
          ".........#########..........",
          "..........#ooooo#...........",
          "..........#ooooo#...........",
          "..........#oo#oo#...........",
          "..........#o#.#o#...........",
          "..........#o#.#o#...........",
          "..........#o###o#...........",
          "..........#ooooo#...........",
          "..........#ooooo#...........",
          "..........#ooooo#...........",
          "..........#ooooo#...........",
          "..........#ooooo#...........",
          "..........#ooooo#...........",
          "..........#o###o#...........",
          "..........#o#.#o#...........",
          "..........#o#.#o#...........",
          "..........#o#.#o#...........",
          "..........o##.###..........."
        ],
        "bells": [
          {
            "level": 33,
            "column": 11,
            "weight": 1000,
            "way": "full_circle"
          },
          {
            "level": 33,
            "column": 15,
            "weight": 1960,
            "way": "swung"
          },
          {
            "level": 39,
            "column": 15,
            "weight": 1030,
            "way": "full_circle"
          }
        ]
      },
      "matched": {
        "materials": [],
        "bells": [],
        "ways": [],
        "spare_ways": []
      }
    },
    {
      "name": "Swing them",
      "tower": {
        "picture": [
          ".........#.#.#.#.#..........",
          ".........#########..........",
          ".........#########..........",
          ".........#.......#..........",
          ".........#.......#..........",
          ".........#.......#..........",
          ".........#.......#..........",
          ".........#.......#..........",
          ".........#########..........",
          ".........#.......#..........",
          ".........#.......#..........",
          ".........#.......#..........",
          ".........#.......#..........",
          ".........#.......#..........",
          ".........#########..........",
          "..........#ooooo#...........",
          "..........#oo#oo#...........",
          "..........#o#.#o#...........",
          "..........#o#.#o#...........",
          "..........#o###o#...........",
          "..........#ooooo#...........",
          "..........#ooooo#...........",
          "..........#ooooo#...........",
          "..........#ooooo#...........",
          ".........#########..........",
          "..........#ooooo#...........",
          "..........#ooooo#...........",
          "..........#oo#oo#...........",
          "..........#o#.#o#...........",
          "..........#o#.#o#...........",
          "..........#o###o#...........",
          "..........#ooooo#...........",
          "..........#ooooo#...........",
          "..........#ooooo#...........",
          "..........#ooooo#...........",
          "..........#ooooo#...........",
          "..........#ooooo#...........",
          "..........#o###o#...........",
          "..........#o#.#o#...........",
          "..........#o#.#o#...........",
          "..........#o#.#o#...........",
          "..........o##.###..........."
        ],
        "bells": [
          {
            "level": 33,
            "column": 11,
            "weight": 1000,
            "way": "swung"
          },
          {
            "level": 33,
            "column": 15,
            "weight": 1960,
            "way": "swung"
          },
          {
            "level": 39,
            "column": 15,
            "weight": 1030,
            "way": "swung"
          }
        ]
      },
      "matched": {
        "materials": [],
        "bells": [],
        "ways": [
          [
            {
              "level": 33,
              "column": 15
            },
            "swung"
          ],
          [
            {
              "level": 39,
              "column": 11
            },
            "swung"
          ]
        ],
        "spare_ways": []
      }
    },
    {
      "name": "Thicker walls",
      "tower": {
        "picture": [
          ".........#.#.#.#.#..........",
          ".........#########..........",
          ".........#########..........",
          ".........#.......#..........",
          ".........#.......#..........",
          ".........#.......#..........",
          ".........#.......#..........",
          ".........#.......#..........",
          ".........#########..........",
          ".........#.......#..........",
          ".........#.......#..........",
          ".........#.......#..........",
          ".........#.......#..........",
          ".........#.......#..........",
          ".........#########..........",
          "..........#ooooo#...........",
          "..........#oo#oo#...........",
          "..........#o#.#o#...........",
          "..........#o#.#o#...........",
          "..........#o###o#...........",
          "..........#ooooo#...........",
          "..........#ooooo#...........",
          "..........#ooooo#...........",
          "..........#ooooo#...........",
          ".........#########..........",
          ".........##ooooo##..........",
          ".........##ooooo##..........",
          ".........##oo#oo##..........",
          ".........##o#.#o##..........",
          ".........##o#.#o##..........",
          ".........##o###o##..........",
          ".........##ooooo##..........",
          ".........##ooooo##..........",
          ".........##ooooo##..........",
          ".........##ooooo##..........",
          ".........##ooooo##..........",
          ".........##ooooo##..........",
          ".........##o###o##..........",
          ".........##o#.#o##..........",
          ".........##o#.#o##..........",
          ".........##o#.#o##..........",
          ".........#o##.####.........."
        ],
        "bells": [
          {
            "level": 33,
            "column": 11,
            "weight": 1000,
            "way": "full_circle"
          },
          {
            "level": 33,
            "column": 15,
            "weight": 1960,
            "way": "swung"
          },
          {
            "level": 39,
            "column": 15,
            "weight": 1030,
            "way": "full_circle"
          }
        ]
      },
      "matched": {
        "materials": [],
        "bells": [],
        "ways": [],
        "spare_ways": []
      }
    },
    {
      "name": "Repair 1",
      "tower": {
        "picture": [
          ".........#.#.#.#.#..........",
          ".........#########..........",
          ".........#########..........",
          ".........#.......#..........",
          ".........#.......#..........",
          ".........#.......#..........",
          ".........#.......#..........",
          ".........#.......#..........",
          ".........#########..........",
          ".........#.......#..........",
          ".........#.......#..........",
          ".........#.......#..........",
          ".........#.......#..........",
          ".........#.......#..........",
          ".........#########..........",
          "..........#ooooo#...........",
          "..........#oo#oo#...........",
          "..........#o#.#o#...........",
          "..........#o#.#o#...........",
          "..........#o###o#...........",
          "..........#ooooo#...........",
          "..........#ooooo#...........",
          "..........#ooooo#...........",
          "..........#ooooo#...........",
          ".........#########..........",
          "..........#ooooo#...........",
          "..........#ooooo#...........",
          "..........#oo#oo#...........",
          "..........#o#.#o#...........",
          "..........#o#.#o#...........",
          "..........#o###o#...........",
          "..........#ooooo#...........",
          "..........#ooooo#...........",
          "..........#ooooo#...........",
          "..........#ooooo#...........",
          "..........#ooooo#...........",
          "..........#ooooo#...........",
          "..........#o###o#...........",
          "..........#o#.#o#...........",
          "..........#o#.#o#...........",
          "..........#o#.#o#...........",
          "..........o##.###..........."
        ],
        "bells": [
          {
            "level": 33,
            "column": 11,
            "weight": 1000,
            "way": "full_circle"
          },
          {
            "level": 33,
            "column": 15,
            "weight": 1960,
            "way": "swung"
          },
          {
            "level": 39,
            "column": 11,
            "weight": 600,
            "way": "full_circle"
          },
          {
            "level": 39,
            "column": 15,
            "weight": 1030,
            "way": "full_circle"
          }
        ]
      },
      "matched": {
        "materials": [
          {
            "level": 0,
            "column": 10
          }
        ],
        "bells": [
          {
            "level": 33,
            "column": 11
          }
        ],
        "ways": [
          [
            {
              "level": 33,
              "column": 15
            },
            "swung"
          ]
        ],
        "spare_ways": [
          [
            {
              "level": 39,
              "column": 11
            },
            "full_circle"
          ]
        ]
      }
    }
  ],
  "shown": 0,
  "conditions": {
    "lean": 35,
    "wind": 40
  },
  "depth": 3
}