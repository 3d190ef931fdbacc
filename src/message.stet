// What the game and the book tell players, besides the chart.
import ./arm { Arm }

// A move that isn't allowed just now.
pub data Refused { reason: Text }

// One line of news, and the arms that it's about. An arm may be listed twice.
pub data News { about: List<Arm>, text: Text }
