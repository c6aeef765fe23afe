// Gives each shot a label for the crew to call, which is a number and perhaps letters.

// In a first plan, a shot's label is its position.
pub fn by_position(count: Size) -> List<Text> { List.filled_by(count, at => "{at}") }
