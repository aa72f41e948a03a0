// Names for the farms and the horses.

const beginnings: List<Text> = [
  "Ash", "Birch", "Black", "Bram", "Broad", "Cold", "Crow", "Elder", "Fern", "Fox", "Green",
  "Hazel", "High", "Holly", "Lark", "Long", "Mill", "Nether", "Oak", "Rush", "Stan", "Thorn",
  "Withy",
]

const endings: List<Text> = [
  "bank", "brook", "combe", "cote", "croft", "dale", "field", "fold", "garth", "gate", "hurst",
  "ley", "mead", "ridge", "shaw", "wick",
]

const horses: List<Text> = [
  "Bess", "Dobbin", "Clover", "Major", "Bonny", "Captain", "Daisy", "Duke", "Blossom", "Boxer",
  "Jewel", "Punch", "Violet", "Samson", "Maggie", "Drummer", "Poppy", "Hector", "Smiler", "Tinker",
  "Bramble", "Noble", "Damson", "Gilbert", "Kitty", "Prince", "Sorrel", "Toby", "Willow", "Barley",
  "Nell", "Jolly", "Admiral", "Meg", "Sultan", "Pippin",
]

// The two lists' lengths have no common factor, so every pair comes up before any is repeated.
pub fn farm(number: Int) -> Text {
  beginnings[number % beginnings.size] + endings[number % endings.size]
}

pub fn horse(number: Int) -> Text { horses[number % horses.size] }
