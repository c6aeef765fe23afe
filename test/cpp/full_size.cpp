// Plans, revises and renumbers shows of real size and beyond, checks the hard rules on what C++
// receives, and prints how long each took.
#include <cstdio>
#include <map>
#include <random>

#include "checks.hpp"
#include "cuts.hpp"
#include "rehearsal.hpp"

namespace {

void time_plan(int beats, int members, int cameras) {
  const Rehearsal rehearsal(beats, members, cameras);
  cuts::Plan plan;
  const double taken = seconds_for([&] { plan = checked_plan(rehearsal.show, rehearsal); });
  std::printf("%d beats, %d members, %d cameras: %zu shots in %.2f s\n", beats, members, cameras,
              plan.shots.size(), taken);
  for (const cuts::UnmetWish &wish : plan.unmet) {
    check(wish.kind != cuts_WishKind_clear_view, "a blocked view");
    check(wish.kind != cuts_WishKind_attention, "a neglected member");
  }
}

// Pins that are picked from a plan can all be kept, so the search has no excuse for giving up.
// That plan cuts as fast as its few cameras can, to leave little slack.
template <class Models>
void keep_tight_pins(unsigned seed) {
  std::mt19937 random(seed);
  const Models rehearsal(200, 5 + seed % 4, 2 + seed % 3);
  cuts::Wishes frantic;
  frantic.longest_shot = 2;
  frantic.attention = 30;
  frantic.singer_weight = 0;

  cuts::Show show = rehearsal.show;
  const unsigned percent_pinned = 10 + random() % 80;
  for (const cuts::Shot &shot : checked_plan(rehearsal.show, rehearsal, frantic).shots) {
    if (random() % 100 < percent_pinned) show.pins.push_back(shot);
  }

  checked_plan(show, rehearsal);
}

// Cuts at random to cameras that are ready, with no help from the planner.
std::vector<cuts::Shot> random_plan(const Rehearsal &rehearsal, std::mt19937 &random) {
  const cuts::Show &show = rehearsal.show;
  std::vector<cuts::Shot> shots;
  std::map<int64_t, cuts::Aim> left_at;
  for (int64_t beat = 0; beat + 1 < std::ssize(show.beat_times); beat += show.min_shot) {
    const int64_t camera = random() % show.cameras.size();
    const int64_t framing = random() % show.cameras[camera].framings.size();
    const bool is_ready = !left_at.contains(camera) ||
                          rehearsal.move_time(left_at[camera], {camera, framing, beat}) <=
                              show.beat_times[beat] - show.beat_times[left_at[camera].beat + 1];
    if (is_ready) shots.push_back({camera, framing, {beat, beat}});

    cuts::Shot &on_air = shots.back();
    on_air.beats.end += show.min_shot;
    left_at[on_air.camera] = {on_air.camera, on_air.framing, on_air.beats.end - 1};
  }

  return shots;
}

// These pins aren't shots that the planner would choose, so its favorite drafts often miss them.
void keep_random_pins(unsigned seed) {
  std::mt19937 random(seed);
  const SlowRehearsal<8> rehearsal(400, 4 + seed % 5, 2 + seed / 5 % 5);
  cuts::Show show = rehearsal.show;
  const unsigned percent_pinned = 10 + random() % 80;
  for (const cuts::Shot &shot : random_plan(rehearsal, random)) {
    if (random() % 100 < percent_pinned) show.pins.push_back(shot);
  }

  checked_plan(show, rehearsal);
}

// A search of just the beats around this show's dead end misses the way through it.
void keep_pins_that_mislead_a_probe() {
  const SlowRehearsal<8> rehearsal(200, 5, 6);
  cuts::Show show = rehearsal.show;
  show.pins = {{4, 2, {4, 12}},    {1, 2, {12, 14}},   {0, 3, {14, 16}},   {3, 0, {16, 18}},
               {4, 2, {18, 36}},   {2, 3, {44, 58}},   {5, 4, {74, 82}},   {3, 1, {82, 84}},
               {4, 3, {96, 110}},  {2, 0, {110, 112}}, {3, 0, {112, 120}}, {1, 0, {120, 136}},
               {3, 0, {152, 164}}, {5, 2, {164, 176}}, {4, 2, {176, 184}}, {3, 3, {184, 190}}};
  checked_plan(show, rehearsal);
}

// Whether the shots obey the hard rules, and have no blocked beat or repeat.
bool is_flawless(const Rehearsal &rehearsal, const cuts::Plan &plan) {
  try {
    check_rules(rehearsal.show, rehearsal, plan);
  } catch (const FailedCheck &) {
    return false;
  }

  const cuts::Shot *last = nullptr;
  for (const cuts::Shot &shot : plan.shots) {
    if (last && last->camera == shot.camera && last->framing == shot.framing) return false;
    for (int64_t beat = shot.beats.start; beat < shot.beats.end; beat++) {
      if (!rehearsal.view({shot.camera, shot.framing, beat})) return false;
    }

    last = &shot;
  }

  return true;
}

// The director swaps one shot for another camera's, in a way that needs no other change.
void swap_shots(const Rehearsal &rehearsal, int swaps) {
  std::mt19937 random(0);
  const cuts::Plan earlier = checked_plan(rehearsal.show, rehearsal);
  for (int attempt = 0; swaps > 0; attempt++) {
    check(attempt < 100'000, "too few shots can be swapped");
    cuts::Show show = rehearsal.show;
    cuts::Plan swapped = earlier;
    const size_t at = random() % earlier.shots.size();
    cuts::Shot &pin = swapped.shots[at];
    const int64_t old_camera = pin.camera;
    pin.camera = random() % show.cameras.size();
    pin.framing = random() % show.cameras[pin.camera].framings.size();
    if (pin.camera == old_camera || !is_flawless(rehearsal, swapped)) continue;

    show.pins = {pin};
    const auto [plan, changes, reprints] = checked_revision(show, rehearsal, earlier);
    check(changes.size() == 2, "a needless change");
    check(changes[0].kind == cuts_ChangeKind_dropped && changes[0].label == earlier.labels[at],
          "the wrong shot dropped");
    check(changes[1].kind == cuts_ChangeKind_new && changes[1].label == plan.labels[at],
          "the wrong shot added");
    const auto [first, second] = std::minmax(old_camera, pin.camera);
    check(reprints == std::vector{first, second}, "the wrong cards reprinted");
    swaps--;
  }
}

// None of the earlier plan's cameras is left, so every label is new and has the same number.
void replace_every_shot(int beats) {
  const Rehearsal rehearsal(beats, 5, 4);
  cuts::Plan earlier;
  for (int beat = 0; beat < beats; beat++) {
    earlier.shots.push_back({4 + beat % 2, 0, {beat, beat + 1}});
    earlier.labels.push_back(std::to_string(beat));
  }

  cuts::Revision revision;
  const double taken =
      seconds_for([&] { revision = checked_revision(rehearsal.show, rehearsal, earlier); });
  std::printf("%d beats: %zu changes in %.2f s\n", beats, revision.changes.size(), taken);
  check(revision.plan.retired == earlier.labels, "a label that wasn't retired");
  check(revision.plan.labels.at(702) == "0AAA", "a label out of sequence");
}

// Lists every number in a plan, which is all of it but the labels.
std::vector<int64_t> numbers_in(const cuts::Plan &plan) {
  std::vector<int64_t> numbers;
  const auto add = [&](auto... more) { (numbers.push_back(more), ...); };
  const auto add_shot = [&](const cuts::Shot &shot) {
    add(shot.camera, shot.framing, shot.beats.start, shot.beats.end);
  };

  for (const cuts::Shot &shot : plan.shots) add_shot(shot);
  for (const cuts::UnmetWish &wish : plan.unmet) add(wish.kind, wish.subject, wish.beats);
  for (const cuts::CueCard &card : plan.cards) {
    add(card.size());
    for (const cuts::Cue &cue : card) {
      add_shot(cue.shot);
      add(cue.number, cue.on_air.count(), cue.off_air.count());
      if (cue.move) add(cue.move->needed.count(), cue.move->available.count());
    }
  }

  return numbers;
}

void time_renumbering(const cuts::Plan &stored, int64_t first) {
  cuts::Plan plan;
  const double taken = seconds_for([&] { plan = cuts::renumber(stored, first).plan; });
  std::printf("%zu shots renumbered in %.2f s\n", plan.shots.size(), taken);
  check(numbers_in(plan) == numbers_in(stored), "a change to more than the labels");
  check(plan.retired == stored.labels, "a label that wasn't retired");
  for (size_t at = 0; at < plan.shots.size(); at++) {
    check(plan.labels.at(at) == std::to_string(first + at), "a label out of sequence");
  }

  for (const cuts::CueCard &card : plan.cards) {
    for (const cuts::Cue &cue : card) check(cue.label == plan.labels[cue.number], "a stale cue");
  }
}

// Each shot has a camera of its own, so there are as many cards as there can be.
cuts::Plan huge_plan(int shots) {
  cuts::Plan plan;
  for (int at = 0; at < shots; at++) {
    plan.shots.push_back({at, 0, {at, at + 1}});
    plan.labels.push_back(std::to_string(at) + "A");
    plan.cards.push_back({{at, plan.shots[at], {}, {}, std::nullopt, plan.labels[at]}});
  }

  return plan;
}

}  // namespace

int main(int count, char **arguments) {
  const std::string part = count == 2 ? arguments[1] : "";
  if (part == "long_songs") {
    time_plan(500, 13, 12);
    time_plan(20'000, 5, 4);
  } else if (part == "tight_pins") {
    for (unsigned seed = 0; seed < 36; seed++) {
      keep_tight_pins<Rehearsal>(seed);
      keep_tight_pins<SlowRehearsal<4>>(seed);
    }
  } else if (part == "slow_cameras") {
    for (unsigned seed = 0; seed < 60; seed++) keep_random_pins(seed);
    keep_pins_that_mislead_a_probe();
  } else if (part == "swapped_shots") {
    swap_shots(Rehearsal(500, 13, 12), 2);
    swap_shots(SlowRehearsal<8>(200, 6, 5), 10);
  } else if (part == "long_revision") {
    replace_every_shot(20'000);
  } else if (part == "renumbering") {
    const Rehearsal rehearsal(500, 13, 12);
    time_renumbering(checked_plan(rehearsal.show, rehearsal), 1000);
    time_renumbering(huge_plan(200'000), 0);
  } else {
    std::fputs(
        "usage: full_size long_songs | tight_pins | slow_cameras | swapped_shots | long_revision"
        " | renumbering\n",
        stderr);
    return 2;
  }
}
