// Opens beats for replanning in songs of real length, and counts the points as README.md says.
#include <random>
#include <tuple>

#include "checks.hpp"

namespace {

struct Tally {
  int64_t blocked = 0, repeats = 0, points = 0;
};

Tally tally(const Rehearsal &crew, const cuts::Plan &plan) {
  const cuts::Show &show = crew.show;
  const cuts::Wishes wishes;
  Tally sum;
  for (size_t at = 0; at < plan.shots.size(); at++) {
    const auto &[camera, framing, beats] = plan.shots[at];
    const int64_t drag = std::max<int64_t>(beats.end - beats.start - wishes.longest_shot, 0);
    sum.points -= drag * wishes.drag_weight;
    if (at == 0) continue;
    sum.points -= wishes.cut_weight;
    sum.repeats += plan.shots[at - 1].camera == camera && plan.shots[at - 1].framing == framing;
  }

  std::vector<int64_t> seen(show.member_count);
  for (const cuts::Aim &aim : aims_of(plan)) {
    const std::optional<int> quality = crew.view(aim);
    sum.blocked += !quality;
    if (!quality) continue;

    sum.points += *quality;
    const cuts::Framing &framing = show.cameras[aim.camera].framings[aim.framing];
    for (const cuts::Span &move : show.key_moves) {
      if (framing.is_wide && has(move, aim.beat)) sum.points += wishes.key_move_weight;
    }

    for (int64_t member : framing.features) {
      if (seen[member]++ < wishes.attention) sum.points += wishes.attention_weight;
      for (const cuts::Line &line : show.lines) {
        if (line.member == member && has(line.beats, aim.beat)) sum.points += wishes.singer_weight;
      }
    }
  }

  return sum;
}

void open_beats_far_from_a_new_pin() {
  struct FixedLens : Rehearsal {
    using Rehearsal::Rehearsal;

    cuts::Time move_time(const cuts::Aim &from, const cuts::Aim &to) const override {
      if (from.camera == 0 && from.framing != to.framing) return cuts::Time::max();
      return Rehearsal::move_time(from, to);
    }
  };

  FixedLens crew(400, 7, 6);
  const cuts::Plan earlier = checked_plan(crew.show, crew);
  crew.show.lines[0].member = 3;
  crew.show.pins = {{4, 0, {384, 392}}};
  const cuts::Plan closed = checked_revision(crew.show, crew, earlier).plan;
  const cuts::Plan opened = checked_revision(crew.show, crew, earlier, {{8, 16}}).plan;
  check(changed_beats(closed, earlier, {{384, 392}}) == 0, "a change that the pin doesn't need");
  check(changed_beats(opened, earlier, {{8, 16}, {384, 392}}) == 0, "a needless change");
  check(tally(crew, opened).points >= tally(crew, closed).points, "points lost by opening");
}

void open_five_reassigned_lines() {
  SlowRehearsal<2> crew(200, 5, 4);
  const cuts::Plan earlier = checked_plan(crew.show, crew);
  for (cuts::Line &line : crew.show.lines) {
    if (112 <= line.beats.start && line.beats.end <= 152) line.member = (line.member + 3) % 5;
  }

  const cuts::Plan plan = checked_revision(crew.show, crew, earlier, {{112, 152}}).plan;
  check(changed_beats(plan, earlier, {{112, 152}}) == 0, "a needless change");
  check(tally(crew, plan).blocked == 0, "a blocked view");
  check(tally(crew, plan).points >= tally(crew, earlier).points + 1500, "the old singers kept");
}

// A director gains nothing by pinning every shot that isn't wholly inside the opened spans.
template <class Models>
void compare_with_pinning_by_hand(unsigned seed) {
  std::mt19937 random(seed);
  Models crew(160, 4 + random() % 4, 3 + random() % 3);
  const cuts::Plan earlier = checked_plan(crew.show, crew);
  std::vector<cuts::Span> opened;
  for (int64_t from = 0; from <= seed % 2 * 80; from += 80) {
    const int64_t start = from + random() % 30;
    opened.push_back({start, start + 8 + int64_t(random() % 32)});
    for (cuts::Line &line : crew.show.lines) {
      if (has(opened.back(), line.beats.start)) line.member = random() % crew.show.member_count;
    }
  }

  cuts::Show by_hand = crew.show;
  for (const cuts::Shot &shot : earlier.shots) {
    const auto holds_it = [&](const cuts::Span &span) {
      return span.start <= shot.beats.start && shot.beats.end <= span.end;
    };

    if (std::ranges::none_of(opened, holds_it)) by_hand.pins.push_back(shot);
  }

  const auto rank = [&](const cuts::Plan &plan) {
    const auto [blocked, repeats, points] = tally(crew, plan);
    return std::tuple(blocked, repeats, changed_beats(plan, earlier, opened), -points);
  };

  const cuts::Plan plan = checked_revision(crew.show, crew, earlier, opened).plan;
  check(rank(plan) <= rank(checked_plan(by_hand, crew)), "a revision that pins would improve");
}

// A dead end in one span mustn't leave the others untouched.
void open_many_spans(int cameras) {
  SlowRehearsal<8> crew(300, 6, cameras);
  const cuts::Plan earlier = checked_plan(crew.show, crew);
  for (cuts::Line &line : crew.show.lines) line.member = (line.member + 3) % 6;

  std::vector<cuts::Span> opened;
  cuts::Plan in_turn = earlier;
  for (int64_t start = 10; start < 280; start += 24) {
    opened.push_back({start, start + 12});
    in_turn = checked_revision(crew.show, crew, in_turn, {opened.back()}).plan;
  }

  const auto gain = [&](const cuts::Plan &plan) {
    return tally(crew, plan).points - tally(crew, earlier).points;
  };

  const cuts::Plan at_once = checked_revision(crew.show, crew, earlier, opened).plan;
  check(gain(in_turn) > 0 && 2 * gain(at_once) >= gain(in_turn), "spans that spoil each other");
}

}  // namespace

int main() {
  for (unsigned seed = 0; seed < 20; seed++) {
    compare_with_pinning_by_hand<Rehearsal>(seed);
    compare_with_pinning_by_hand<SlowRehearsal<4>>(seed);
    compare_with_pinning_by_hand<SlowRehearsal<8>>(seed);
  }

  for (int cameras : {4, 5}) open_many_spans(cameras);
  open_beats_far_from_a_new_pin();
  open_five_reassigned_lines();
}
