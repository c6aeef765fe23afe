// Refuses input that contradicts itself, so that the other modules can rely on its positions.

import ./baseline
import ./changes
import ./labels
import ./paperwork { Plan }
import ./proofs/sequences
import ./renumbering
import ./rules
import ./show { Shot, Show, Span }

pub data FramingId { camera: Size, framing: Size }

// A position in an earlier plan's labels, or in its retired ones.
pub data LabelId { position: Size, is_retired: Bool }

LabelId is Shown {
  fn text(self) -> Text {
    "the earlier plan's {if @is_retired { "retired label" } else { "label" }} at position {@position}"
  }
}

// A position on one camera's card.
pub data CueId { camera: Size, position: Size }

// Each number is the position of the item that's wrong, in its own list.
pub type Mistake =
  | no_beats
  | beat_time(Size)
  | no_framings
  | framing(FramingId)
  | line(Size)
  | key_move(Size)
  | pin(Size)
  | zero_min_shot
  // Only a revision or a renumbering can have the rest.
  | earlier_shot(Size)
  | earlier_end
  | missing_label(Size)
  | spare_label(Size)
  | malformed_label(LabelId)
  | repeated_label(LabelId)
  | opened_span(Size)
  // Only a renumbering can have these.
  | no_shots
  | wrong_cue(CueId)
  | missing_cue(Size)
  | negative_number
  // These two hold a number that a shot would get, and not a position.
  | retired_number(u64)
  | taken_number(u64)

Mistake is Shown {
  fn text(self) -> Text {
    match self {
      :no_beats => "the song has no beats"
      :beat_time(at) => "beat time {at} is negative, or isn't later than the one before"
      :no_framings => "no camera has a framing"
      :framing(id) =>
        "framing {id.framing} of camera {id.camera} features an unknown member, or one twice"
      :line(at) => "line {at} has an unknown singer, has no beats or runs past the song"
      :key_move(at) => "key move {at} has no beats or runs past the song"
      :pin(at) => "pin {at} has an unknown camera or framing, has no beats or runs past the song"
      :zero_min_shot => "the minimum shot has to be at least one beat"
      :earlier_shot(at) => "the earlier plan's shot at position {at} has no beats, or leaves a gap or an overlap before it"
      :earlier_end => "the earlier plan doesn't end where the song does"
      :missing_label(at) => "the earlier plan's shot at position {at} has no label"
      :spare_label(at) => "the earlier plan's label at position {at} has no shot"
      :malformed_label(id) =>
        "{id} isn't a number with no leading zero, and then only capital letters"
      :repeated_label(id) => "{id} occurs twice, counting retired ones"
      :opened_span(at) => "opened span {at} has no beats or runs past the song"
      :no_shots => "the earlier plan has no shots"
      :wrong_cue(id) => "the cue at position {id.position} on card {id.camera} is out of order, "
        + "or isn't one of that camera's shots with its position and label"
      :missing_cue(at) => "the earlier plan's shot at position {at} isn't on its camera's card"
      :negative_number => "the first number is negative"
      :retired_number(number) => "label {number} is retired, so choose another first number"
      :taken_number(number) =>
        "label {number} would pass to another camera or framing, so choose another first number"
    }
  }
}

// What each mistake's message says.
pub spec fn Mistake.is_true_of(self, show: Show) -> Bool {
  match self {
    :no_beats => show.beat_times.size < 2
    :beat_time(at) => show.beat_times.get(at) is some(time)
      and (time < 0s or (at > 0 and time <= show.beat_times[at - 1]))
    :no_framings => every camera in show.cameras { camera.framings.size == 0 }
    :framing(id) => show.cameras.get(id.camera) is some(camera)
      and camera.framings.get(id.framing) is some(framing)
      and not are_different_members(framing.features, show)
    :line(at) => show.lines.get(at) is some(line)
      and (line.member >= show.member_count or not is_in_song(line.beats, show))
    :key_move(at) => show.key_moves.get(at) is some(beats) and not is_in_song(beats, show)
    :pin(at) => show.pins.get(at) is some(pin) and not rules.is_possible(show, pin)
    :zero_min_shot => show.min_shot == 0
    else => false
  }
}

// The same, for a revision.
pub spec fn Mistake.is_true_of_revision(self, show: Show, earlier: Plan, opened: [Span]) -> Bool {
  match self {
    :earlier_shot(at) => is_broken_at(earlier.shots, at)
    :earlier_end => sequences.end_of(earlier.shots) != show.beat_times.size - 1
    :opened_span(at) => opened.get(at) is some(beats) and not is_in_song(beats, show)
    else => @is_true_of(show) or @is_true_of_labels(earlier)
  }
}

// The same, for a renumbering.
pub spec fn Mistake.is_true_of_renumbering(self, stored: Plan, first: Int) -> Bool {
  @is_true_of_stored(stored) or @is_true_of_first_number(stored, first)
}

spec fn Mistake.is_true_of_stored(self, stored: Plan) -> Bool {
  match self {
    :no_shots => stored.shots.size == 0
    :earlier_shot(at) => is_broken_at(stored.shots, at)
    else => @is_true_of_labels(stored) or @is_true_of_cards(stored)
  }
}

spec fn Mistake.is_true_of_first_number(self, stored: Plan, first: Int) -> Bool {
  match self {
    :negative_number => first < 0
    :retired_number(number) =>
      first <= number < first + stored.shots.size and stored.retired.has(labels.of_number(number))
    :taken_number(number) => first <= number < first + stored.shots.size
      and changes.shot_called(labels.of_number(number), stored) is some(holder)
      and stored.shots.get(number - first) is some(shot)
      and (shot.camera != holder.camera or shot.framing != holder.framing)
    else => false
  }
}

spec fn Mistake.is_true_of_cards(self, stored: Plan) -> Bool {
  match self {
    :wrong_cue(id) => is_wrong_cue(stored, id.camera, id.position)
    :missing_cue(at) => at < stored.shots.size and not is_on_its_card(stored, at)
    else => false
  }
}

spec fn is_wrong_cue(stored: Plan, camera: Int, position: Int) -> Bool {
  card = stored.cards.get(camera) else return false
  cue = card.cues.get(position) else return false
  cue.shot.camera != camera
    or stored.shots.get(cue.number) != cue.shot
    or stored.labels.get(cue.number) != cue.label
    or (position > 0 and cue.number <= card.cues[position - 1].number)
}

spec fn is_on_its_card(stored: Plan, at: Int) -> Bool {
  stored.shots.get(at) is some(shot)
    and stored.cards.get(shot.camera) is some(card)
    and any cue in card.cues { cue.number == at }
}

spec fn is_broken_at(shots: [Shot], at: Int) -> Bool {
  shots.get(at) is some(shot)
    and (shot.beats.start != sequences.end_of(shots[..at]) or shot.beats.end <= shot.beats.start)
}

spec fn Mistake.is_true_of_labels(self, earlier: Plan) -> Bool {
  all = earlier.labels + earlier.retired
  match self {
    :missing_label(at) =>
      at < earlier.shots.size and (at >= earlier.labels.size or earlier.labels[at].size == 0)
    :spare_label(at) => earlier.shots.size <= at < earlier.labels.size
    :malformed_label(id) => id.place_in(earlier) is some(at) and not labels.is_well_formed(all[at])
    :repeated_label(id) => id.place_in(earlier) is some(at) and all[..at].has(all[at])
    else => false
  }
}

// Where the label is, if the retired ones follow those in use.
spec fn LabelId.place_in(self, plan: Plan) -> Int? {
  if @position >= if @is_retired { plan.retired.size } else { plan.labels.size } { return none }
  if @is_retired { plan.labels.size + @position } else { @position }
}

pub spec fn revision_has_none(show: Show, earlier: Plan, opened: [Span]) -> Bool {
  every mistake: Mistake { not mistake.is_true_of_revision(show, earlier, opened) }
}

pub spec fn renumbering_has_none(stored: Plan, first: Int) -> Bool {
  every mistake: Mistake { not mistake.is_true_of_renumbering(stored, first) }
}

pub proof fn renumbering_adds_none(stored: Plan, renumbered: Plan, first: Int) {
  require renumbering_has_none(stored, first), renumbering.changes_only_labels(stored, renumbered)
  require renumbered.is_labeled(), renumbered.has_true_cues()
  require labels.count_up_from(first, renumbered.labels)
  require every label in renumbered.retired { (stored.labels + stored.retired).has(label) }
  claim renumbering_has_none(renumbered, first)

  // Each label that's now retired is well formed, since it was no mistake in the stored plan.
  prove every position, label in stored.labels {
    not Mistake.malformed_label(LabelId { position, is_retired: false })
        .is_true_of_renumbering(stored, first)
      and labels.is_well_formed(label)
  }

  prove every position, label in stored.retired {
    not Mistake.malformed_label(LabelId { position, is_retired: true })
        .is_true_of_renumbering(stored, first)
      and labels.is_well_formed(label)
  }
}

spec fn is_in_song(beats: Span, show: Show) -> Bool {
  beats.start < beats.end < show.beat_times.size
}

spec fn are_different_members(members: [Size], show: Show) -> Bool {
  members.all_distinct(member => member) and every member in members { member < show.member_count }
}

pub spec fn has_none(show: Show) -> Bool {
  every mistake: Mistake { not mistake.is_true_of(show) }
}

// The part of `has_none` that the other modules' proofs rely on.
pub spec fn is_plannable(show: Show) -> Bool {
  show.beat_times.size >= 2
    and show.min_shot >= 1
    and (any camera in show.cameras { camera.framings.size > 0 })
    and every pin in show.pins { rules.is_possible(show, pin) }
}

pub fn check(show: Show) fails Mistake {
  claim if fails Mistake(mistake) { mistake.is_true_of(show) }
  claim if succeeds { has_none(show) and is_plannable(show) }

  if show.beat_count() < 1 { fail :no_beats }
  for at, time in show.beat_times {
    if time < 0s or (at > 0 and time <= show.beat_times[at - 1]) { fail :beat_time(at) }
  }

  check_cameras(show)
  for at, line in show.lines {
    if line.member >= show.member_count or not show.has_beats(line.beats) { fail :line(at) }
  }

  for at, beats in show.key_moves {
    if not show.has_beats(beats) { fail :key_move(at) }
  }

  for at, pin in show.pins {
    if not show.has_framing(pin) or not show.has_beats(pin.beats) { fail :pin(at) }
  }

  if show.min_shot == 0 { fail :zero_min_shot }
}

fn check_cameras(show: Show) fails Mistake {
  claim if succeeds {
    every id: FramingId { not Mistake.framing(id).is_true_of(show) }
  }

  if show.cameras.all(camera => camera.framings.is_empty()) { fail :no_framings }
  for camera in 0..show.cameras.size {
    for at, framing in show.cameras[camera].framings {
      members = framing.features
      has_repeat = Set.of(members).size < members.size
      if has_repeat or members.any(member => member >= show.member_count) {
        fail :framing(FramingId { camera, framing: at })
      }
    }
  }
}

// Checks what a revision takes besides the show. The earlier shots needn't suit the show any more.
pub fn check_revision(show: Show, earlier: Plan, opened: [Span]) fails Mistake {
  claim if fails Mistake(mistake) { mistake.is_true_of_revision(show, earlier, opened) }
  claim if succeeds and has_none(show) { revision_has_none(show, earlier, opened) }
  claim if succeeds { earlier.is_labeled() and baseline.is_unbroken(earlier.shots) }

  check_running_list(earlier)
  if (earlier.shots.last()?.beats.end else 0) != show.beat_count() { fail :earlier_end }
  check_labels(earlier)
  for at, beats in opened {
    if not show.has_beats(beats) { fail :opened_span(at) }
  }
}

// Checks a plan that's to be renumbered. Its cards are kept, so they have to be right too.
pub fn check_stored(stored: Plan) fails Mistake {
  claim if fails Mistake(mistake) { mistake.is_true_of_stored(stored) }
  claim if succeeds { stored.is_labeled() and stored.has_true_cues() }
  claim if succeeds {
    every mistake: Mistake { not mistake.is_true_of_stored(stored) }
  }

  if stored.shots.is_empty() { fail :no_shots }
  check_running_list(stored)
  check_labels(stored)
  check_cards(stored)
}

fn check_running_list(earlier: Plan) fails Mistake {
  claim if fails Mistake(mistake) {
    mistake is :earlier_shot(at) and is_broken_at(earlier.shots, at)
  }

  claim if succeeds { baseline.is_unbroken(earlier.shots) }

  var covered = 0
  for at, shot in earlier.shots {
    invariant covered == sequences.end_of(earlier.shots[..at])

    if shot.beats.start != covered or shot.beats.end <= covered { fail :earlier_shot(at) }
    covered = shot.beats.end
  }
}

fn check_labels(earlier: Plan) fails Mistake {
  claim if fails Mistake(mistake) { mistake.is_true_of_labels(earlier) }
  claim if succeeds {
    earlier.is_labeled() and every mistake: Mistake { not mistake.is_true_of_labels(earlier) }
  }

  in_use = earlier.labels.size
  if in_use < earlier.shots.size { fail :missing_label(in_use) }
  if in_use > earlier.shots.size { fail :spare_label(earlier.shots.size) }
  if earlier.labels.find_where(label => label.is_empty()) is some(at) { fail :missing_label(at) }

  all = earlier.all_labels()
  var seen = Set<Text>()
  for at, label in all {
    invariant every other: Text { seen.has(other) == all[..at].has(other) }
    invariant all[..at].all_distinct(each => each)

    id = LabelId { position: if at < in_use { at } else { at - in_use }, is_retired: at >= in_use }
    if not labels.is_well_formed(label) { fail :malformed_label(id) }
    if not seen.add(label) { fail :repeated_label(id) }
  }
}

fn check_cards(stored: Plan) fails Mistake {
  claim if fails Mistake(mistake) { mistake.is_true_of_cards(stored) }
  claim if succeeds {
    every mistake: Mistake { not mistake.is_true_of_cards(stored) }
  }

  var has_cue = List.filled(stored.shots.size, false)
  for camera, card in stored.cards {
    invariant every done in 0..camera {
      every at in 0..stored.cards[done].cues.size { not is_wrong_cue(stored, done, at) }
    }

    invariant has_cue.size == stored.shots.size and every at, shot in stored.shots {
      has_cue[at] == (shot.camera < camera and is_on_its_card(stored, at))
    }

    spec had_cue = has_cue
    for position, cue in card.cues {
      invariant every at in 0..position { not is_wrong_cue(stored, camera, at) }
      invariant has_cue.size == had_cue.size and every at, had in had_cue {
        has_cue[at] == (had or any done in 0..position { card.cues[done].number == at })
      }

      is_right = cue.shot.camera == camera
        and stored.shots.get(cue.number) == cue.shot
        and stored.labels[cue.number] == cue.label
        and (position == 0 or card.cues[position - 1].number < cue.number)
      if not is_right { fail :wrong_cue(CueId { camera, position }) }
      has_cue[cue.number] = true
    }
  }

  if has_cue.find(false) is some(at) { fail :missing_cue(at) }
}

// A renumbering is a revision, so it mustn't change what a label means to a crew that has rehearsed
// with it.
pub fn check_first_number(stored: Plan, first: Int) fails Mistake {
  proved require stored.is_labeled()
  claim if fails Mistake(mistake) { mistake.is_true_of_first_number(stored, first) }
  claim if succeeds {
    every given: List<Text> {
      if given.size == stored.shots.size and labels.count_up_from(first, given) {
        labels.can_replace(stored, given)
      }
    }
  }

  claim if succeeds {
    every mistake: Mistake { not mistake.is_true_of_first_number(stored, first) }
  }

  if first < 0 { fail :negative_number }
  (retired, holders) = (Set.of(stored.retired), changes.shots_by_label(stored))
  for at, shot in stored.shots {
    number = u64(first) + u64(at)
    label = labels.of_number(number)
    if retired.has(label) { fail :retired_number(number) }
    if holders.get(label) is some(holder) and not holder.looks_like(shot) {
      fail :taken_number(number)
    }
  }
}
