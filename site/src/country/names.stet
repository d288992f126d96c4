// Names for farms and towns.

const beginnings: List<Text> = [
  "Raven", "Thorn", "Ash", "Cold", "Hart", "Birk", "Stone", "Hawk", "Winter", "Fern", "Rowan",
  "Crag", "Moss", "Lark", "Hazel", "Wether", "Elder", "Fox", "Heather", "Storm", "Juniper", "Owl",
  "Bracken",
]

// The two lists' sizes have no common factor, so every pair comes up before any is repeated.
const endings: List<Text> = [
  "garth", "fold", "thwaite", "scar", "rigg", "beck", "cote", "side", "gill", "dale", "ley",
]

pub fn farm_name(seed: Size, number: Size) -> Text {
  beginnings[(seed + number) % beginnings.size] + endings[(seed + number) % endings.size]
}

pub fn town_name(seed: Size) -> Text { beginnings[(seed * 7 + 8) % beginnings.size] + "mere" }

expect Set.of(List.filled_by(253, number => farm_name(5, number))).size == 253
