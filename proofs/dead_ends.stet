// The lemma that lets a probe drop the early pins.

part of dead_ends

proof fn fewer_pins_lose_no_plan(show: Show, ordered_pins: [Shot], looser: Show, first: Size) {
  require is_searchable(show, ordered_pins), first <= ordered_pins.size
  require identical(looser, Show { ..show, pins: looser.pins }),
    looser.pins == ordered_pins[first..]
  claim is_searchable(looser, ordered_pins[first..])
  claim if rules.has_no_plan(looser) { rules.has_no_plan(show) }
}
