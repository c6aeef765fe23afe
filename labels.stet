// Gives each shot a label for the crew to call, which is a number and perhaps letters.

import ./paperwork { Plan }
import ./show { Shot }

const digits = ascii_set("0123456789")

// No label passes to another camera or framing, and no retired one returns or is forgotten.
pub spec fn are_honored(earlier: Plan, later: Plan) -> Bool {
  keep_their_pictures(earlier, later.shots, later.labels)
    and (every label in earlier.retired {
      later.retired.has(label) and not later.labels.has(label)
    })
    and every label in earlier.labels { later.labels.has(label) or later.retired.has(label) }
}

spec fn keep_their_pictures(earlier: Plan, shots: [Shot], labels: [Text]) -> Bool {
  earlier.labels.size == earlier.shots.size
    and labels.size == shots.size
    and every at, shot in shots {
      every was_at, before in earlier.shots {
        if labels[at] == earlier.labels[was_at] {
          shot.camera == before.camera and shot.framing == before.framing
        }
      }
    }
}

// The plan's own shots can take these labels, and leave its old ones honored.
pub spec fn can_replace(stored: Plan, labels: [Text]) -> Bool {
  keep_their_pictures(stored, stored.shots, labels)
    and labels.all_distinct(label => label)
    and every label in labels { not stored.retired.has(label) }
}

// What holds of each revision holds between any two plans in a chain of them.
pub proof fn chain_honors_labels(chain: [Plan], first: Size, last: Size) {
  require every at in 1..chain.size { are_honored(chain[at - 1], chain[at]) }
  require first < last < chain.size
  decreases last
  claim are_honored(chain[first], chain[last])

  if first < last - 1 { chain_honors_labels(chain, first, last - 1) }
}

// A leading zero isn't allowed, since 07 and 7 would be called alike.
pub fn is_well_formed(label: Str) -> Bool {
  number = number_in(label)
  (number == "0" or number.bytes.first() is some('1'..='9'))
    and label.bytes[number.size..].all(letter => letter is 'A'..='Z')
}

// In a first plan, a shot's label is its position.
pub fn by_position(count: Size) -> List<Text> { List.filled_by(count, at => "{at}") }

pub fn of_number(number: u64) -> Text {
  claim result.to_u64() == number and is_well_formed(result)

  "{number}"
}

pub spec fn count_up_from(first: Int, labels: [Text]) -> Bool {
  every at, label in labels {
    u64.of(first + at) is some(number) and label == of_number(number)
  }
}

pub fn counting_from(first: u64, count: Size) -> List<Text> {
  claim result.size == count and count_up_from(first, result)
  claim result.all_distinct(label => label)

  List.filled_by(count, at => of_number(first + u64(at)))
}

// Labels the shots that revise an earlier plan.
pub fn for_revision(earlier: Plan, shots: [Shot]) -> List<Text> {
  proved require earlier.is_labeled()
  claim keep_their_pictures(earlier, shots, result)
  claim result.all_distinct(label => label)
  claim every label in result { not earlier.retired.has(label) }

  var taken = Set.of(earlier.all_labels()), tries = Map<Text, Size>()
  var is_passed_on = List.filled(earlier.shots.size, false), labels = List<Text>()
  for done, shot in shots {
    invariant keep_their_pictures(earlier, shots[..done], labels)

    // An earlier label is only given by inheritance, and only once. Any other has never been taken.
    invariant labels.all_distinct(label => label)
    invariant every label in labels { taken.has(label) and not earlier.retired.has(label) }
    invariant every label in earlier.labels { taken.has(label) }
    invariant every label in earlier.retired { taken.has(label) }
    invariant is_passed_on.size == earlier.labels.size
      and every k, label in earlier.labels { is_passed_on[k] or not labels.has(label) }

    if find_forebear(shot, earlier.shots, is_passed_on) is some(at) {
      is_passed_on[at] = true
      labels.push(earlier.labels[at])
    } else {
      number: Text = if labels.last() is some(last) { number_in(last) } else { "0" }
      label = first_unused(number, taken, edit tries.get_or_insert(number, 0))
      taken.add(label)
      labels.push(label)
    }
  }

  labels
}

// Returns all the labels that are retired once a revision has these.
pub fn retired_after(earlier: Plan, labels: [Text]) -> List<Text> {
  proved require earlier.is_labeled()
  claim every label: Text {
    result.has(label)
      == (earlier.retired.has(label) or (earlier.labels.has(label) and not labels.has(label)))
  }

  claim result == earlier.retired + earlier.labels.filter(label => not labels.has(label))
  claim result.all_distinct(label => label)

  in_use = Set.of(labels)
  earlier.retired + earlier.labels.filter(label => not in_use.has(label))
}

// Finds the earlier shot whose label this one inherits.
fn find_forebear(shot: Shot, earlier: [Shot], is_passed_on: [Bool]) -> Size? {
  for at, other in earlier {
    if other.looks_like(shot) and other.beats.overlap(shot.beats) > 0 and not is_passed_on[at] {
      return at
    }
  }

  none
}

// The number stays as text, so that no stored label is too long for it.
fn number_in(label: Str) -> Str { label[..label.bytes.skip(0, digits)] }

// This goes on from the number's earlier tries, or a long run of new shots would take quadratic
// time.
fn first_unused(number: Str, taken: Set<Text>, edit tries: Size) -> Text {
  for _ in 0..=taken.size {
    tries += 1
    label = "{number}{letters(tries)}"
    if not taken.has(label) { return label }
  }

  panic("more labels were tried than are taken")
}

// Counts from 1, as A to Z, AA, AB and so on.
fn letters(count: Size) -> Text {
  var text = "", left = count
  while left > 0 {
    text = "{Char('A' + u8((left - 1) % 26))}{text}"
    left = (left - 1) / 26
  }

  text
}
