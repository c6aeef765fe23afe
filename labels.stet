// Gives each shot a label for the crew to call, which is a number and perhaps letters.

import ./paperwork { Plan }
import ./show { Shot }

const digits = ascii_set("0123456789")

// A leading zero isn't allowed, since 07 and 7 would be called alike.
pub fn is_well_formed(label: Str) -> Bool {
  number = number_in(label)
  (number == "0" or number.bytes.first() is some('1'..='9'))
    and label.bytes[number.size..].all(letter => letter is 'A'..='Z')
}

// In a first plan, a shot's label is its position.
pub fn by_position(count: Size) -> List<Text> { List.filled_by(count, at => "{at}") }

// Labels the shots that revise an earlier plan.
pub fn for_revision(earlier: Plan, shots: [Shot]) -> List<Text> {
  var taken = Set.of(earlier.all_labels()), tries = Map<Text, Size>()
  var is_passed_on = List.filled(earlier.shots.size, false), labels = List<Text>()
  for shot in shots {
    if find_forebear(shot, earlier.shots, is_passed_on) is some(at) {
      is_passed_on[at] = true
      labels.push(earlier.labels[at])
    } else {
      number: Text = if labels.last() is some(last) { number_in(last) } else { "0" }
      label = first_unused(number, taken, edit tries.get_or_insert(number, 0))
      taken.add(label)
      labels.push(label)
    }
  }

  labels
}

// Returns all the labels that are retired once a revision has these.
pub fn retired_after(earlier: Plan, labels: [Text]) -> List<Text> {
  in_use = Set.of(labels)
  earlier.retired + earlier.labels.filter(label => not in_use.has(label))
}

// Finds the earlier shot whose label this one inherits.
fn find_forebear(shot: Shot, earlier: [Shot], is_passed_on: [Bool]) -> Size? {
  for at, other in earlier {
    if other.looks_like(shot) and other.beats.overlap(shot.beats) > 0 and not is_passed_on[at] {
      return at
    }
  }

  none
}

// The number stays as text, so that no stored label is too long for it.
fn number_in(label: Str) -> Str { label[..label.bytes.skip(0, digits)] }

// This goes on from the number's earlier tries, or a long run of new shots would take quadratic
// time.
fn first_unused(number: Str, taken: Set<Text>, edit tries: Size) -> Text {
  for _ in 0..=taken.size {
    tries += 1
    label = "{number}{letters(tries)}"
    if not taken.has(label) { return label }
  }

  panic("more labels were tried than are taken")
}

// Counts from 1, as A to Z, AA, AB and so on.
fn letters(count: Size) -> Text {
  var text = "", left = count
  while left > 0 {
    text = "{Char('A' + u8((left - 1) % 26))}{text}"
    left = (left - 1) / 26
  }

  text
}
