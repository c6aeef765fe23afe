import ./studio { listing, mina, shot, wide }

expect is_well_formed(each("0", "7", "10", "0A", "120ZAZ"))

expect not is_well_formed(
  each("", "A", "07", "00", "-1", "+1", "1a", "1A2", "1 ", " 1", "1É", "1@", "1[")
)

test letters {
  1   => "A"
  26  => "Z"
  27  => "AA"
  28  => "AB"
  52  => "AZ"
  53  => "BA"
  702 => "ZZ"
  703 => "AAA"
}

test "a label is inherited only with the camera, the framing and a beat" {
  earlier = listing([("0", shot(1, wide, 0, 4)), ("7", shot(0, mina, 4, 8))])
  (next, label) = each(
    (shot(0, mina, 2, 5), "7"),
    (shot(0, mina, 2, 4), "0A"),
    (shot(1, mina, 2, 8), "0A"),
    (shot(0, wide, 2, 8), "0A"),
  )

  expect for_revision(earlier, [shot(1, wide, 0, 2), next]) == ["0", label]
}

test "the first part of a split shot keeps its label" {
  earlier = listing([("4B", shot(0, mina, 0, 8))])
  shots = [shot(0, mina, 0, 2), shot(1, wide, 2, 4), shot(0, mina, 4, 8)]
  expect for_revision(earlier, shots) == ["4B", "4A", "4C"]
}

test "a shot takes the earliest label that hasn't been passed on" {
  earlier =
    listing([("0", shot(0, mina, 0, 6)), ("1", shot(1, wide, 6, 8)), ("2", shot(0, mina, 8, 12))])
  expect for_revision(earlier, [shot(0, mina, 0, 12)]) == ["0"]
  expect for_revision(earlier, [shot(0, mina, 0, 2), shot(2, wide, 2, 4), shot(0, mina, 4, 12)])
    == ["0", "0A", "2"]
}

test "a new label is none that's in the earlier plan, retired or already given" {
  earlier = listing([("5", shot(0, mina, 0, 4)), ("0B", shot(1, mina, 4, 8))], ["0A", "0D"])
  expect for_revision(earlier, [shot(0, wide, 0, 4), shot(1, wide, 4, 8)]) == ["0C", "0E"]
}

test "a label's number may be of any length" {
  number = "9".repeat(30)
  earlier = listing([(number, shot(0, mina, 0, 8))])
  expect for_revision(earlier, [shot(0, mina, 0, 4), shot(1, wide, 4, 8)]) == [number, "{number}A"]
}

test "labels that nobody inherits join those that were retired before" {
  earlier = listing([("0", shot(0, mina, 0, 4)), ("1", shot(1, mina, 4, 8))], ["3A"])
  expect retired_after(earlier, ["0A", "1"]) == ["3A", "0"]
}
