// Tests that the rehearsal isn't kept waiting. Most of a wait goes on questions about moves, and a
// count of those is the same on any machine.
#include <cstdio>
#include <random>
#include <utility>

#include "checks.hpp"

using namespace std::chrono_literals;

namespace {

// Each camera sees each member through one of several lenses, and has no wide view.
struct Lenses : Rehearsal {
  cuts::Time lens_change = cuts::Time::max();
  mutable int64_t questions = 0;

  Lenses(int beats, int members, int cameras, int lenses) : Rehearsal(beats, members, cameras) {
    for (cuts::Camera &camera : show.cameras) {
      camera.framings.clear();
      for (int at = 0; at < lenses * members; at++) camera.framings.push_back({{at % members}});
    }
  }

  void pin_first_lenses() {
    for (int64_t at = 0; at < std::ssize(show.cameras); at++) {
      show.pins.push_back({at, at, {2 * at, 2 * at + 2}});
    }
  }

  cuts::Aim on_member(const cuts::Aim &aim) const {
    return {aim.camera, aim.framing % show.member_count, aim.beat};
  }

  std::optional<int> view(const cuts::Aim &aim) const override {
    return Rehearsal::view(on_member(aim));
  }

  cuts::Time move_time(const cuts::Aim &from, const cuts::Aim &to) const override {
    questions++;
    if (from.framing / show.member_count != to.framing / show.member_count) return lens_change;
    return Rehearsal::move_time(on_member(from), on_member(to));
  }
};

// Revises, and checks that against the cost of planning afresh.
cuts::Plan quick_revision(const Lenses &crew, const cuts::Plan &earlier) {
  crew.questions = 0;
  checked_plan(crew.show, crew);
  const int64_t afresh = std::exchange(crew.questions, 0);
  const cuts::Plan plan = checked_revision(crew.show, crew, earlier).plan;
  std::printf("%ld questions to revise, and %ld to plan afresh\n", crew.questions, afresh);
  check(crew.questions <= 5 * afresh, "a revision with too many questions");
  return plan;
}

void retime_the_last_shot() {
  Lenses crew(300, 13, 4, 3);
  crew.pin_first_lenses();
  const cuts::Plan earlier = checked_plan(crew.show, crew);
  const cuts::Shot last = earlier.shots.back();
  crew.show.pins.push_back({last.camera, last.framing, {296, 300}});
  check(changed_beats(quick_revision(crew, earlier), earlier) <= 2, "a needless change");
}

// Any camera may be pinned anywhere. If the lenses aren't pinned at the start, the new pin may need
// another. The last few beats are left clear, since a shot has to fit there.
void pin_anywhere(unsigned seed) {
  std::mt19937 random(seed);
  Lenses crew(240, 4 + random() % 4, 3 + random() % 2, 2 + random() % 2);
  if (seed % 3 == 0) crew.lens_change = 1min;
  if (seed % 2 == 0) crew.pin_first_lenses();
  const cuts::Plan earlier = checked_plan(crew.show, crew);

  const int64_t camera = random() % crew.show.cameras.size(), start = 20 + random() % 210;
  const int64_t framing = random() % ((1 + seed % 2) * crew.show.member_count);
  crew.show.pins.push_back({camera, framing, {start, start + 4}});
  quick_revision(crew, earlier);
}

// A first plan looks for detours too, if it can't avoid a blocked view.
void plan_through_a_blackout() {
  struct Blackout : Lenses {
    using Lenses::Lenses;

    std::optional<int> view(const cuts::Aim &aim) const override {
      return aim.beat == 50 ? std::nullopt : Lenses::view(aim);
    }
  };

  const auto questions_for = [](int beats) {
    Blackout crew(beats, 5, 3, 3);
    crew.pin_first_lenses();
    crew.show.pins.push_back({0, 0, {beats - 4, beats}});
    checked_plan(crew.show, crew);
    return crew.questions;
  };

  check(questions_for(800) <= 6 * questions_for(200), "questions that grow faster than the song");
}

// Every move takes some time, even to the same framing.
struct Sluggish : Rehearsal {
  cuts::Time least;

  Sluggish(int beats, int members, int cameras, cuts::Time least)
      : Rehearsal(beats, members, cameras), least(least) {}

  cuts::Time move_time(const cuts::Aim &from, const cuts::Aim &to) const override {
    return std::max(least, Rehearsal::move_time(from, to));
  }
};

cuts::NoPlan quick_refusal(auto call) {
  std::optional<cuts::NoPlan> refusal;
  const double taken = seconds_for([&] { refusal = thrown<cuts::NoPlan>(call); });
  std::printf("%.2f s: %s\n", taken, refusal->what());
  check(taken <= 5, "a slow refusal");
  check(refusal->reason.kind == cuts_NoPlan_unfilled, "the wrong kind of refusal");
  return *refusal;
}

// Some of the rehearsed shots may be pinned as well, long before the pins that are at fault.
// Returns the refusals to plan, to revise, and to revise with beats opened.
std::vector<cuts::NoPlan> refuse(Sluggish crew, const std::vector<cuts::Shot> &pins,
                                 size_t pin_every = 0) {
  const cuts::Plan earlier = checked_plan(crew.show, crew);
  crew.show.pins = pins;
  for (size_t at = 0; pin_every > 0 && at < earlier.shots.size(); at += pin_every) {
    const cuts::Shot &shot = earlier.shots[at];
    if (shot.beats.end + 60 < pins[0].beats.start) crew.show.pins.push_back(shot);
  }

  const std::vector refusals{
      quick_refusal([&] { cuts::plan(crew.show, crew); }),
      quick_refusal([&] { cuts::revise(crew.show, crew, earlier); }),
      quick_refusal([&] { cuts::revise(crew.show, crew, earlier, {{8, 16}}); }),
  };
  for (const cuts::NoPlan &refusal : refusals) {
    check(refusal.reason.unfilled.beats.start >= pins[0].beats.end, "a gap that isn't to blame");
  }

  return refusals;
}

void refuse_late_pins() {
  const std::string message =
      "the cameras can't reposition in time for every pin, "
      "because of the gap between beats 492 and 494 or an earlier one";
  for (const cuts::NoPlan &refusal :
       refuse({500, 13, 4, 4s}, {{0, 0, {490, 492}}, {1, 1, {494, 496}}, {2, 2, {498, 500}}})) {
    check(refusal.what() == message, "the wrong message");
  }

  refuse({500, 13, 3, 0s},
         {{0, 13, {486, 488}}, {2, 0, {490, 492}}, {1, 0, {494, 496}}, {0, 0, {498, 500}}});

  std::vector<cuts::Shot> pins{{0, 0, {474, 476}}, {1, 1, {478, 480}}};
  for (int at = 2; at <= 10; at++) pins.push_back({at, at, {478 + 2 * at, 480 + 2 * at}});
  refuse({500, 13, 12, 12s}, pins);
}

// No camera can be on air twice in 25 beats, and these pins leave one more gap in that time than
// there are cameras to spare. The beats before them are one of those gaps.
void refuse_too_many_gaps(unsigned seed) {
  std::mt19937 random(seed);
  const int spare = 1 + seed % 4;
  std::vector<cuts::Shot> pins;
  int64_t start = 200 + random() % 270;
  for (int64_t camera = 0; camera <= spare; camera++) {
    pins.push_back({camera, int64_t(random() % 7), {start, start + 2}});
    start += 4 + random() % 2;
  }

  refuse({500, 7, 2 * spare + 1, 12s}, pins, seed % 3 * 5);
}

}  // namespace

int main(int count, char **arguments) {
  std::setbuf(stdout, nullptr);
  const std::string part = count == 2 ? arguments[1] : "";
  if (part == "impossible_moves") {
    for (unsigned seed = 0; seed < 12; seed++) pin_anywhere(seed);
    plan_through_a_blackout();
    retime_the_last_shot();
  } else if (part == "impossible_pins") {
    for (unsigned seed = 0; seed < 8; seed++) refuse_too_many_gaps(seed);
    refuse_late_pins();
  } else {
    std::fputs("usage: waits impossible_moves | impossible_pins\n", stderr);
    return 2;
  }
}
