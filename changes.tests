import ./studio { listing, mina, shot, wide }

const opening = shot(0, mina, 0, 4)
const middle = shot(1, wide, 4, 8)
const ending = shot(2, mina, 8, 12)

fn rehearsed() -> Plan { listing([("0", opening), ("1", middle), ("2", ending)]) }

expect between(rehearsed(), rehearsed()) == []

test "a change has its label, and the shots that there are" {
  (longer, other) = (shot(0, mina, 0, 6), shot(3, wide, 6, 8))
  expect between(rehearsed(), listing([("0", longer), ("0A", other), ("2", ending)])) == [
    Change { kind: :retimed, label: "0", before: opening, after: longer },
    Change { kind: :dropped, label: "1", before: middle, after: none },
    Change { kind: :new, label: "0A", before: none, after: other },
  ]
}

test "a retimed shot goes by its new first beat, and a dropped one comes first in a tie" {
  revised = listing([("0A", shot(3, wide, 0, 2)), ("2", shot(2, mina, 2, 12))])
  expect between(rehearsed(), revised).map(change => change.label) == ["0", "0A", "2", "1"]
}
