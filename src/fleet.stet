// The boats' names.
import ./sky { Boat }

const moods: List<Text> = [
  "Merry", "Plucky", "Salty", "Dizzy", "Gallant", "Soggy", "Nimble", "Drowsy", "Brave",
]

const creatures: List<Text> = [
  "Anchovy", "Barnacle", "Cockle", "Dab", "Eel", "Flounder", "Gannet", "Herring", "Isopod",
  "Jellyfish", "Kipper", "Limpet", "Mussel", "Narwhal", "Oyster", "Puffin", "Quahog", "Ray",
  "Sprat", "Tern", "Urchin", "Vendace", "Whelk", "Xema", "Yellowtail", "Zander",
]

pub fn name(boat: Boat) -> Text {
  "the {moods[boat % moods.size]} {creatures[boat % creatures.size]}"
}

// What stands for the boat on the chart.
pub fn letter(boat: Boat) -> Text { creatures[boat % creatures.size][..1].lower_ascii() }

expect Set.of(List.filled_by(sky.fleet_size, boat => name(boat))).size == sky.fleet_size
