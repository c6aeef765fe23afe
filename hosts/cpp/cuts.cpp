#include "cuts.hpp"

#include <algorithm>
#include <new>

cuts_View cuts_Crew_view(cuts_Models models, const cuts_Aim *aim) {
  const std::optional<int> quality = static_cast<const cuts::Crew *>(models)->view(*aim);
  cuts_View view{};
  view.kind = quality ? cuts_View_clear : cuts_View_blocked;
  if (quality) view.clear = *quality;
  return view;
}

cuts_Duration cuts_Crew_move_time(cuts_Models models, const cuts_Aim *from, const cuts_Aim *to) {
  // The library's longest time stands for any longer one, since no song has room for either.
  constexpr cuts::Time never{cuts_impossible_move};
  return std::min(static_cast<const cuts::Crew *>(models)->move_time(*from, *to), never).count();
}

namespace cuts {
namespace {

// Owns all that the library allocates for one plan, and frees it even if the crew's code throws.
struct Heap : cuts_Heap {
  Heap() : cuts_Heap{} {}
  Heap(const Heap &) = delete;
  ~Heap() { cuts_free_heap(this); }
};

void throw_if_stopped(cuts_TryStatus status) {
  if (status == cuts_OUT_OF_MEMORY) throw std::bad_alloc();
  if (status != cuts_RETURNED) throw std::logic_error(cuts_stopped());
}

// With a capacity of 0, the library only reads a list.
template <class List, class Item>
List lend(const std::vector<Item> &items) {
  return {const_cast<Item *>(items.data()), items.size(), 0};
}

std::string copy_text(const cuts_Text &text) { return {text.data, text.size}; }

std::vector<std::string> copy_labels(const cuts_TextList &labels) {
  std::vector<std::string> copy;
  for (size_t at = 0; at < labels.size; at++) copy.push_back(copy_text(labels.data[at]));
  return copy;
}

CueCard copy_card(const cuts_CueList &cues) {
  CueCard card;
  for (size_t at = 0; at < cues.size; at++) {
    const cuts_Cue &cue = cues.data[at];
    std::optional<Move> move;
    if (cue.move.is_some) move = Move{Time(cue.move.value.needed), Time(cue.move.value.available)};
    card.push_back(
        {cue.number, cue.shot, Time(cue.on_air), Time(cue.off_air), move, copy_text(cue.label)});
  }

  return card;
}

Plan copy_plan(const cuts_Plan &made) {
  Plan copy;
  copy.shots.assign(made.shots.data, made.shots.data + made.shots.size);
  copy.unmet.assign(made.unmet.data, made.unmet.data + made.unmet.size);
  copy.labels = copy_labels(made.labels);
  copy.retired = copy_labels(made.retired);
  for (size_t camera = 0; camera < made.cards.size; camera++) {
    copy.cards.push_back(copy_card(made.cards.data[camera].cues));
  }

  return copy;
}

Plan call_library(const cuts_Show &show, const Wishes &wishes, const Effort &effort) {
  Heap heap;
  cuts_PlanOrNoPlan result;
  throw_if_stopped(cuts_try_plan(&heap, &show, &wishes, &effort, &result));
  if (result.kind == cuts_PlanOrNoPlan_ok) return copy_plan(result.ok);

  cuts_Text message;
  throw_if_stopped(cuts_try_NoPlan_message(&heap, &result.failed, &message));
  throw NoPlan(copy_text(message), result.failed);
}

}  // namespace

Plan plan(const Show &show, const Crew &crew, const Wishes &wishes, const Effort &effort) {
  std::vector<cuts_Duration> beat_times;
  for (Time time : show.beat_times) beat_times.push_back(time.count());

  std::vector<std::vector<cuts_Framing>> framings(show.cameras.size());
  std::vector<cuts_Camera> cameras;
  for (size_t camera = 0; camera < show.cameras.size(); camera++) {
    for (const Framing &framing : show.cameras[camera].framings) {
      framings[camera].push_back(
          {.features = lend<cuts_IntList>(framing.features), .is_wide = framing.is_wide});
    }

    cameras.push_back({.framings = lend<cuts_FramingList>(framings[camera])});
  }

  const cuts_Show lent{
      .beat_times = lend<cuts_DurationList>(beat_times),
      .member_count = show.member_count,
      .lines = lend<cuts_LineList>(show.lines),
      .key_moves = lend<cuts_SpanList>(show.key_moves),
      .cameras = lend<cuts_CameraList>(cameras),
      .min_shot = show.min_shot,
      .pins = lend<cuts_ShotList>(show.pins),
      .models = const_cast<Crew *>(&crew),
  };
  return call_library(lent, wishes, effort);
}

}  // namespace cuts
