#include "cuts.hpp"

#include <algorithm>
#include <array>
#include <memory>
#include <new>

// C++ can hold values that the library's types can't, and the library would stop at one without
// saying which it was. This first section deals with all of them, in one of three ways.
//
// Rejected, with a std::logic_error that names it, since it's a bug in the caller:
//   - a count, position or beat time in the show, wishes, effort or opened spans
//   - a position in an earlier plan's running list, except as below
//   - a quality that isn't from 0 to 100, or a negative time to move, from the crew's models
//
// Replaced by a stand-in that the library treats as it would have treated the value:
//   - a time to move that's too long, by the longest one, since no song has room for either
//   - a label that isn't ASCII, by another that's malformed
//   - a cue's position, shot or time, by one that no true cue has, since a damaged card should only
//     be reprinted or refused
//   - when renumbering, a negative beat in the running list, by a shot with no beats, which is the
//     same mistake
//
// Put back afterward, since renumbering has to return them unchecked:
//   - the stored times and moves, which may have had stand-ins, and the stored unmet wishes, which
//     the library is never given
namespace cuts::limits {
namespace {

constexpr Time longest_time{cuts_impossible_move};
constexpr int64_t largest_position = 1LL << 56;

bool is_position(int64_t number) { return 0 <= number && number <= largest_position; }

// The name is as the caller would write it.
[[noreturn]] void reject(const std::string &name, int64_t number, int64_t least, int64_t most,
                         const std::string &remark = "") {
  throw std::logic_error(name + " is " + std::to_string(number) + ", but has to be from " +
                         std::to_string(least) + " to " + std::to_string(most) + remark);
}

void check(const std::string &name, int64_t number) {
  if (!is_position(number)) reject(name, number, 0, largest_position);
}

// A negative time that the library can hold is refused there, as a mistake in the show.
void check(const std::string &name, Time time) {
  if (time < -longest_time || time > longest_time) {
    reject(name, time.count(), 0, longest_time.count(), " microseconds");
  }
}

template <class Item>
void check(const std::string &name, const std::vector<Item> &items);

void check(const std::string &name, const Span &span) {
  check(name + ".start", span.start);
  check(name + ".end", span.end);
}

void check(const std::string &name, const Line &line) {
  check(name + ".member", line.member);
  check(name + ".beats", line.beats);
}

void check(const std::string &name, const Shot &shot) {
  check(name + ".camera", shot.camera);
  check(name + ".framing", shot.framing);
  check(name + ".beats", shot.beats);
}

void check(const std::string &name, const Framing &framing) {
  check(name + ".features", framing.features);
}

void check(const std::string &name, const Camera &camera) {
  check(name + ".framings", camera.framings);
}

template <class Item>
void check(const std::string &name, const std::vector<Item> &items) {
  for (size_t at = 0; at < items.size(); at++) {
    // Spelling out names is slow, so an item only gets its own if it's rejected.
    try {
      check("", items[at]);
    } catch (const std::logic_error &error) {
      throw std::logic_error(name + "[" + std::to_string(at) + "]" + error.what());
    }
  }
}

void check(const Show &show, const Wishes &wishes, const Effort &effort) {
  check("show.beat_times", show.beat_times);
  check("show.member_count", show.member_count);
  check("show.lines", show.lines);
  check("show.key_moves", show.key_moves);
  check("show.cameras", show.cameras);
  check("show.min_shot", show.min_shot);
  check("show.pins", show.pins);
  check("wishes.attention", wishes.attention);
  check("wishes.longest_shot", wishes.longest_shot);
  if (effort.max_breadth < 1 || effort.max_breadth > largest_position) {
    reject("effort.max_breadth", effort.max_breadth, 1, largest_position);
  }

  if (effort.breadth < 1 || effort.breadth > effort.max_breadth) {
    reject("effort.breadth", effort.breadth, 1, effort.max_breadth,
           ", which is effort.max_breadth");
  }
}

std::string text_of(const Aim &aim) {
  return "{" + std::to_string(aim.camera) + ", " + std::to_string(aim.framing) + ", " +
         std::to_string(aim.beat) + "}";
}

std::optional<int> ask_view(const Crew &crew, const Aim &aim) {
  const std::optional<int> quality = crew.view(aim);
  if (quality && (*quality < 0 || *quality > 100)) {
    reject("crew.view(" + text_of(aim) + ")", *quality, 0, 100);
  }

  return quality;
}

Time ask_move_time(const Crew &crew, const Aim &from, const Aim &to) {
  const Time time = crew.move_time(from, to);
  if (time < Time(0)) {
    reject("crew.move_time(" + text_of(from) + ", " + text_of(to) + ")", time.count(), 0,
           Time::max().count(), " microseconds");
  }

  return std::min(time, longest_time);
}

void use_stand_in(std::string &label) {
  if (std::ranges::any_of(label, [](unsigned char byte) { return byte >= 128; })) label = "?";
}

void use_stand_in(Time &time) {
  if (time < Time(0) || time > longest_time) time = Time(-1);
}

void use_stand_ins(Cue &cue) {
  const auto [camera, framing, beats] = cue.shot;
  const std::array positions{camera, framing, beats.start, beats.end};
  if (!std::ranges::all_of(positions, is_position)) cue.shot = {};
  if (!is_position(cue.number)) cue.number = largest_position;
  use_stand_in(cue.label);
  use_stand_in(cue.on_air);
  use_stand_in(cue.off_air);
  if (cue.move) {
    use_stand_in(cue.move->needed);
    use_stand_in(cue.move->available);
  }
}

void use_stand_ins(Plan &plan) {
  for (std::string &label : plan.labels) use_stand_in(label);
  for (std::string &label : plan.retired) use_stand_in(label);
  for (CueCard &card : plan.cards) {
    for (Cue &cue : card) use_stand_ins(cue);
  }
}

Plan fit_for_revising(Plan earlier) {
  check("earlier.shots", earlier.shots);
  use_stand_ins(earlier);
  return earlier;
}

Plan fit_for_renumbering(Plan stored) {
  for (Shot &shot : stored.shots) {
    if (shot.beats.start < 0 || shot.beats.end < 0) shot.beats = {};
  }

  check("stored.shots", stored.shots);
  use_stand_ins(stored);
  return stored;
}

// Any other stand-in would have got the plan refused.
void put_back_unchecked(Plan &renumbered, const Plan &stored) {
  renumbered.unmet = stored.unmet;
  for (size_t camera = 0; camera < stored.cards.size(); camera++) {
    for (size_t at = 0; at < stored.cards[camera].size(); at++) {
      const Cue &was = stored.cards[camera][at];
      Cue &cue = renumbered.cards[camera][at];
      cue.on_air = was.on_air;
      cue.off_air = was.off_air;
      cue.move = was.move;
    }
  }
}

}  // namespace
}  // namespace cuts::limits

// The rest only converts between the library's types and C++'s, and makes the calls.

cuts_View cuts_Crew_view(cuts_Models models, const cuts_Aim *aim) {
  const auto quality = cuts::limits::ask_view(*static_cast<const cuts::Crew *>(models), *aim);
  cuts_View view{};
  view.kind = quality ? cuts_View_clear : cuts_View_blocked;
  if (quality) view.clear = *quality;
  return view;
}

cuts_Duration cuts_Crew_move_time(cuts_Models models, const cuts_Aim *from, const cuts_Aim *to) {
  return cuts::limits::ask_move_time(*static_cast<const cuts::Crew *>(models), *from, *to).count();
}

namespace cuts {
namespace {

// Owns all that the library allocates for one plan, and frees it even if the crew's code throws.
struct Heap : cuts_Heap {
  Heap() : cuts_Heap{} {}
  Heap(const Heap &) = delete;
  ~Heap() { cuts_free_heap(this); }
};

void throw_if_stopped(cuts_TryStatus status) {
  if (status == cuts_OUT_OF_MEMORY) throw std::bad_alloc();
  if (status != cuts_RETURNED) throw std::logic_error(cuts_stopped());
}

// Lends the caller's data to the library for one call. With a capacity of 0, the library only reads
// a list or a text.
class Loan {
 public:
  cuts_Show lend(const Show &show, const Crew &crew) {
    return {
        .beat_times = lend_each<cuts_DurationList>(show.beat_times),
        .member_count = show.member_count,
        .lines = lend_all<cuts_LineList>(show.lines),
        .key_moves = lend_all<cuts_SpanList>(show.key_moves),
        .cameras = lend_each<cuts_CameraList>(show.cameras),
        .min_shot = show.min_shot,
        .pins = lend_all<cuts_ShotList>(show.pins),
        .models = const_cast<Crew *>(&crew),
    };
  }

  cuts_Plan lend(const Plan &plan) {
    return {
        .shots = lend_all<cuts_ShotList>(plan.shots),
        .labels = lend_each<cuts_TextList>(plan.labels),
        .retired = lend_each<cuts_TextList>(plan.retired),
        .cards = lend_each<cuts_CueCardList>(plan.cards),
        .unmet = {},
    };
  }

 private:
  cuts_Duration lend(Time time) { return time.count(); }

  cuts_Framing lend(const Framing &framing) {
    return {.features = lend_all<cuts_IntList>(framing.features), .is_wide = framing.is_wide};
  }

  cuts_Camera lend(const Camera &camera) { return {lend_each<cuts_FramingList>(camera.framings)}; }

  cuts_Text lend(const std::string &label) {
    return {const_cast<char *>(label.data()), label.size(), 0};
  }

  cuts_Cue lend(const Cue &cue) {
    const Move move = cue.move.value_or(Move{});
    return {
        .number = cue.number,
        .label = lend(cue.label),
        .shot = cue.shot,
        .on_air = lend(cue.on_air),
        .off_air = lend(cue.off_air),
        .move = {cue.move.has_value(), {lend(move.needed), lend(move.available)}},
    };
  }

  cuts_CueCard lend(const CueCard &card) { return {lend_each<cuts_CueList>(card)}; }

  template <class List, class Item>
  static List lend_all(const std::vector<Item> &items) {
    return {const_cast<Item *>(items.data()), items.size(), 0};
  }

  // This is for items that have to be converted first.
  template <class List, class Item>
  List lend_each(const std::vector<Item> &items) {
    const auto lent = std::make_shared<std::vector<decltype(lend(items[0]))>>();
    lent->reserve(items.size());
    for (const Item &item : items) lent->push_back(lend(item));
    converted.push_back(lent);
    return lend_all<List>(*lent);
  }

  std::vector<std::shared_ptr<void>> converted;
};

std::string copy_text(const cuts_Text &text) { return {text.data, text.size}; }

std::vector<std::string> copy_labels(const cuts_TextList &labels) {
  std::vector<std::string> copy;
  copy.reserve(labels.size);
  for (size_t at = 0; at < labels.size; at++) copy.push_back(copy_text(labels.data[at]));
  return copy;
}

CueCard copy_card(const cuts_CueList &cues) {
  CueCard card;
  card.reserve(cues.size);
  for (size_t at = 0; at < cues.size; at++) {
    const cuts_Cue &cue = cues.data[at];
    std::optional<Move> move;
    if (cue.move.is_some) move = Move{Time(cue.move.value.needed), Time(cue.move.value.available)};
    card.push_back(
        {cue.number, cue.shot, Time(cue.on_air), Time(cue.off_air), move, copy_text(cue.label)});
  }

  return card;
}

Plan copy_plan(const cuts_Plan &made) {
  Plan copy;
  copy.shots.assign(made.shots.data, made.shots.data + made.shots.size);
  copy.unmet.assign(made.unmet.data, made.unmet.data + made.unmet.size);
  copy.labels = copy_labels(made.labels);
  copy.retired = copy_labels(made.retired);
  for (size_t camera = 0; camera < made.cards.size; camera++) {
    copy.cards.push_back(copy_card(made.cards.data[camera].cues));
  }

  return copy;
}

std::optional<Shot> copy_shot(const cuts_ShotOrNone &shot) {
  return shot.is_some ? std::optional(shot.value) : std::nullopt;
}

Revision copy_revision(const cuts_Revision &made) {
  Revision copy;
  copy.plan = copy_plan(made.plan);
  copy.reprints.assign(made.reprints.data, made.reprints.data + made.reprints.size);
  for (size_t at = 0; at < made.changes.size; at++) {
    const cuts_Change &change = made.changes.data[at];
    copy.changes.push_back(
        {change.kind, copy_text(change.label), copy_shot(change.before), copy_shot(change.after)});
  }

  return copy;
}

Renumbering copy_renumbering(const cuts_Renumbering &made) {
  Renumbering copy;
  copy.plan = copy_plan(made.plan);
  copy.reprints.assign(made.reprints.data, made.reprints.data + made.reprints.size);
  for (size_t at = 0; at < made.changes.size; at++) {
    const cuts_LabelChange &change = made.changes.data[at];
    copy.changes.push_back({copy_text(change.before), copy_text(change.after)});
  }

  return copy;
}

NoPlan refusal(Heap &heap, const cuts_NoPlan &reason) {
  cuts_Text message;
  throw_if_stopped(cuts_try_NoPlan_message(&heap, &reason, &message));
  return NoPlan(copy_text(message), reason);
}

}  // namespace

Plan plan(const Show &show, const Crew &crew, const Wishes &wishes, const Effort &effort) {
  limits::check(show, wishes, effort);
  Loan loan;
  const cuts_Show lent = loan.lend(show, crew);
  Heap heap;
  cuts_PlanOrNoPlan result;
  throw_if_stopped(cuts_try_plan(&heap, &lent, &wishes, &effort, &result));
  if (result.kind != cuts_PlanOrNoPlan_ok) throw refusal(heap, result.failed);
  return copy_plan(result.ok);
}

Revision revise(const Show &show, const Crew &crew, const Plan &earlier,
                const std::vector<Span> &opened, const Wishes &wishes, const Effort &effort) {
  limits::check(show, wishes, effort);
  const Plan in_range = limits::fit_for_revising(earlier);
  limits::check("opened", opened);
  Loan loan;
  const cuts_Show lent = loan.lend(show, crew);
  const cuts_Plan lent_plan = loan.lend(in_range);
  Heap heap;
  cuts_RevisionOrNoPlan result;
  throw_if_stopped(cuts_try_revise(&heap, &lent, &wishes, &lent_plan,
                                   {opened.data(), opened.size()}, &effort, &result));
  if (result.kind != cuts_RevisionOrNoPlan_ok) throw refusal(heap, result.failed);
  return copy_revision(result.ok);
}

Renumbering renumber(const Plan &stored, int64_t first) {
  const Plan in_range = limits::fit_for_renumbering(stored);
  Loan loan;
  const cuts_Plan lent = loan.lend(in_range);
  Heap heap;
  cuts_RenumberingOrNoPlan result;
  throw_if_stopped(cuts_try_renumber(&heap, &lent, first, &result));
  if (result.kind != cuts_RenumberingOrNoPlan_ok) throw refusal(heap, result.failed);
  Renumbering renumbering = copy_renumbering(result.ok);
  limits::put_back_unchecked(renumbering.plan, stored);
  return renumbering;
}

}  // namespace cuts
