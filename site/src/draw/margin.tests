import ../rules/grid { Peg }
import ../world/report { Outlay }

test "the margin has the key, the town's name, the scale, and what was spent and built" {
  outlays = [
    Outlay { kind: :road, meters: 8532, crowns: 27_506 },
    Outlay { kind: :spiral, meters: 1194, crowns: 11_940 },
  ]
  facts = Report {
    town: Peg { x: 1, y: 1 },
    budget: 50_000,
    spent: 39_446,
    outlays,
    farms: [],
    news: "",
    is_busy: false,
    is_blank: false,
  }

  expect captions("Wethermere", facts).map(caption => caption.text) == [
    "Road to 1 farm",
    "2 to 4",
    "5 or more",
    "Bridge",
    "Tunnel",
    "Spiral",
    "Short farm",
    "Wethermere",
    "500 m",
    "39,446 crowns spent, and 9.7 km of road built",
  ]
}
