// Tests that the rehearsal isn't kept waiting. Most of a wait goes on questions about moves, and a
// count of those is the same on any machine.
#include <cstdio>
#include <random>
#include <utility>

#include "checks.hpp"

using namespace std::chrono_literals;

namespace {

// Each camera sees each member through one of several lenses, and has no wide view.
struct Lenses : Rehearsal {
  cuts::Time lens_change = cuts::Time::max();
  mutable int64_t questions = 0;

  Lenses(int beats, int members, int cameras, int lenses) : Rehearsal(beats, members, cameras) {
    for (cuts::Camera &camera : show.cameras) {
      camera.framings.clear();
      for (int at = 0; at < lenses * members; at++) camera.framings.push_back({{at % members}});
    }
  }

  void pin_first_lenses() {
    for (int64_t at = 0; at < std::ssize(show.cameras); at++) {
      show.pins.push_back({at, at, {2 * at, 2 * at + 2}});
    }
  }

  cuts::Aim on_member(const cuts::Aim &aim) const {
    return {aim.camera, aim.framing % show.member_count, aim.beat};
  }

  std::optional<int> view(const cuts::Aim &aim) const override {
    return Rehearsal::view(on_member(aim));
  }

  cuts::Time move_time(const cuts::Aim &from, const cuts::Aim &to) const override {
    questions++;
    if (from.framing / show.member_count != to.framing / show.member_count) return lens_change;
    return Rehearsal::move_time(on_member(from), on_member(to));
  }
};

// Revises, and checks that against the cost of planning afresh.
cuts::Plan quick_revision(const Lenses &crew, const cuts::Plan &earlier) {
  crew.questions = 0;
  checked_plan(crew.show, crew);
  const int64_t afresh = std::exchange(crew.questions, 0);
  const cuts::Plan plan = checked_revision(crew.show, crew, earlier).plan;
  std::printf("%ld questions to revise, and %ld to plan afresh\n", crew.questions, afresh);
  require(crew.questions <= 5 * afresh, "a revision with too many questions");
  return plan;
}

void retime_the_last_shot() {
  Lenses crew(300, 13, 4, 3);
  crew.pin_first_lenses();
  const cuts::Plan earlier = checked_plan(crew.show, crew);
  const cuts::Shot last = earlier.shots.back();
  crew.show.pins.push_back({last.camera, last.framing, {296, 300}});
  require(changed_beats(quick_revision(crew, earlier), earlier) <= 2, "a needless change");
}

// Any camera may be pinned anywhere. If the lenses aren't pinned at the start, the new pin may need
// another. The last few beats are left clear, since a shot has to fit there.
void pin_anywhere(unsigned seed) {
  std::mt19937 random(seed);
  Lenses crew(240, 4 + random() % 4, 3 + random() % 2, 2 + random() % 2);
  if (seed % 3 == 0) crew.lens_change = 1min;
  if (seed % 2 == 0) crew.pin_first_lenses();
  const cuts::Plan earlier = checked_plan(crew.show, crew);

  const int64_t camera = random() % crew.show.cameras.size(), start = 20 + random() % 210;
  const int64_t framing = random() % ((1 + seed % 2) * crew.show.member_count);
  crew.show.pins.push_back({camera, framing, {start, start + 4}});
  quick_revision(crew, earlier);
}

// A first plan looks for detours too, if it can't avoid a blocked view.
void plan_through_a_blackout() {
  struct Blackout : Lenses {
    using Lenses::Lenses;

    std::optional<int> view(const cuts::Aim &aim) const override {
      return aim.beat == 50 ? std::nullopt : Lenses::view(aim);
    }
  };

  const auto questions_for = [](int beats) {
    Blackout crew(beats, 5, 3, 3);
    crew.pin_first_lenses();
    crew.show.pins.push_back({0, 0, {beats - 4, beats}});
    checked_plan(crew.show, crew);
    return crew.questions;
  };

  require(questions_for(800) <= 6 * questions_for(200), "questions that grow faster than the song");
}

}  // namespace

int main(int count, char **arguments) {
  std::setbuf(stdout, nullptr);
  const std::string part = count == 2 ? arguments[1] : "";
  if (part == "impossible_moves") {
    for (unsigned seed = 0; seed < 12; seed++) pin_anywhere(seed);
    plan_through_a_blackout();
    retime_the_last_shot();
  } else {
    std::fputs("usage: waits impossible_moves\n", stderr);
    return 2;
  }
}
