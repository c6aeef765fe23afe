// Tests what only a C++ caller can see: how values, errors and exceptions cross the boundary.
#include <climits>
#include <cstdio>
#include <future>
#include <map>

#include "checks.hpp"

using namespace std::literals;

namespace {

using Labels = std::vector<std::string>;
using Bug = std::logic_error;

// Each camera is only good at the framing that has its own number.
struct FakeCrew : cuts::Crew {
  std::optional<int> quality = 90;
  cuts::Time time = 750ms;

  std::optional<int> view(const cuts::Aim &aim) const override {
    return aim.camera == aim.framing ? quality : std::nullopt;
  }

  cuts::Time move_time(const cuts::Aim &, const cuts::Aim &) const override { return time; }
};

// One member sings for 12 beats, with a key move that starts at beat 4.
cuts::Show solo(int64_t move_end = 8) {
  cuts::Show show;
  for (int beat = 0; beat <= 12; beat++) show.beat_times.push_back(beat * 500ms);
  show.member_count = 1;
  show.lines = {{0, {0, 12}}};
  show.key_moves = {{4, move_end}};
  show.cameras.assign(2, cuts::Camera{{{{0}, false}, {{}, true}}});
  show.min_shot = 2;
  return show;
}

bool same(const cuts::Shot &a, const cuts::Shot &b) {
  return a.camera == b.camera && a.framing == b.framing && a.beats.start == b.beats.start &&
         a.beats.end == b.beats.end;
}

void a_plan_has_shots_cards_and_unmet_wishes() {
  const cuts::Plan plan = cuts::plan(solo(), FakeCrew());
  check(plan.shots.size() == 3);
  check(same(plan.shots[0], {0, 0, {0, 4}}));
  check(same(plan.shots[1], {1, 1, {4, 8}}));
  check(same(plan.shots[2], {0, 0, {8, 12}}));
  check(plan.labels == Labels{"0", "1", "2"} && plan.retired.empty());

  check(plan.cards.size() == 2 && plan.cards[0].size() == 2 && !plan.cards[0][0].move);
  const cuts::Cue &cue = plan.cards[0][1];
  check(cue.number == 2 && same(cue.shot, plan.shots[2]) && cue.on_air == 4s && cue.off_air == 6s);
  check(cue.label == "2");
  check(cue.move && cue.move->needed == 750ms && cue.move->available == 2s);

  check(plan.unmet.size() == 2);
  check(plan.unmet[0].kind == cuts_WishKind_singer && plan.unmet[0].beats == 4);
  check(plan.unmet[1].kind == cuts_WishKind_attention && plan.unmet[1].beats == 4);
}

void the_callers_wishes_are_used() {
  cuts::Wishes wishes;
  wishes.key_move_weight = 0;
  wishes.longest_shot = 12;
  check(same(cuts::plan(solo(), FakeCrew(), wishes).shots[0], {0, 0, {0, 12}}));
}

void a_refusal_has_a_reason_and_a_message() {
  cuts::Show show = solo();
  show.pins = {{0, 0, {3, 6}}, {1, 1, {0, 4}}};
  auto refusal = thrown<cuts::NoPlan>([&] { cuts::plan(show, FakeCrew()); });
  check(refusal.what() == "pins 1 and 0 overlap"s);
  check(refusal.reason.kind == cuts_NoPlan_conflict);
  check(refusal.reason.conflict.overlap.earlier == 1);

  FakeCrew slow;
  slow.time = cuts::Time(1h);
  show.pins = {{0, 0, {0, 4}}, {1, 1, {8, 12}}};
  refusal = thrown<cuts::NoPlan>([&] { cuts::plan(show, slow); });
  check(refusal.what() == "the cameras can't reposition in time for every pin, "
                          "because of the gap between beats 4 and 8 or an earlier one"s);

  refusal = thrown<cuts::NoPlan>([] { cuts::plan(cuts::Show(), FakeCrew()); });
  check(refusal.what() == "the song has no beats"s);
}

void a_move_can_be_impossible() {
  FakeCrew stuck;
  stuck.time = cuts::Time::max();

  // The singer's camera could never come back after the key move, so it stays on air.
  check(same(cuts::plan(solo(), stuck).shots[0], {0, 0, {0, 12}}));

  cuts::Show show = solo();
  show.pins = {{0, 0, {0, 4}}, {0, 0, {8, 12}}};
  check(thrown<cuts::NoPlan>([&] { cuts::plan(show, stuck); }).what() ==
        "the camera can't get from pin 0 to pin 1 at all"s);
}

const std::string size_range = ", but has to be from 0 to 72057594037927936";

void an_error_says_which_number_is_wrong() {
  const Rehearsal demo(64, 5, 4);
  cuts::Wishes endless;
  endless.longest_shot = INT64_MAX;
  check(thrown<Bug>([&] { cuts::plan(demo.show, demo, endless); }).what() ==
        "wishes.longest_shot is 9223372036854775807" + size_range);

  cuts::Show show = demo.show;
  show.lines[2].beats.start = -1;
  check(thrown<Bug>([&] { cuts::plan(show, demo); }).what() ==
        "show.lines[2].beats.start is -1" + size_range);

  cuts::Plan plan = cuts::plan(demo.show, demo);
  check(thrown<Bug>([&] { cuts::revise(demo.show, demo, plan, {{-4, 8}}); }).what() ==
        "opened[0].start is -4" + size_range);

  plan.shots[3].camera = -1;
  check(thrown<Bug>([&] { cuts::revise(demo.show, demo, plan); }).what() ==
        "earlier.shots[3].camera is -1" + size_range);
  check(thrown<Bug>([&] { cuts::renumber(plan, 100); }).what() ==
        "stored.shots[3].camera is -1" + size_range);

  // A weight is unsigned, so this is the largest one.
  cuts::Wishes no_cuts;
  no_cuts.cut_weight = -1;
  check(!cuts::plan(demo.show, demo, no_cuts).shots.empty());
}

// All that a revision takes.
struct Input {
  cuts::Show show = solo();
  cuts::Plan earlier = cuts::plan(show, FakeCrew());
  std::vector<cuts::Span> opened{{0, 2}, {4, 8}};
  cuts::Wishes wishes;
  cuts::Effort effort;

  Input() { show.pins = {earlier.shots[0], earlier.shots[2]}; }

  void plan() const { cuts::plan(show, FakeCrew(), wishes, effort); }
  void revise() const { cuts::revise(show, FakeCrew(), earlier, opened, wishes, effort); }

  // Checks that revising rejects it, and that planning does too if it takes the named field.
  void check_rejection(const std::string &message) const {
    check(thrown<Bug>([&] { revise(); }).what() == message, message.c_str());
    if (message.starts_with("earlier") || message.starts_with("opened")) return;
    check(thrown<Bug>([&] { plan(); }).what() == message, message.c_str());
  }

  // Every count and position, by the name that a C++ caller knows it by.
  std::map<std::string, int64_t *> sizes() {
    std::map<std::string, int64_t *> all{{"show.member_count", &show.member_count},
                                         {"show.min_shot", &show.min_shot},
                                         {"wishes.attention", &wishes.attention},
                                         {"wishes.longest_shot", &wishes.longest_shot}};
    const auto add_each = [](const std::string &name, auto &items, auto add) {
      for (size_t at = 0; at < items.size(); at++) {
        add(name + "[" + std::to_string(at) + "]", items[at]);
      }
    };

    const auto add = [&](const std::string &name, int64_t &number) { all[name] = &number; };
    const auto add_span = [&](const std::string &name, cuts::Span &span) {
      add(name + ".start", span.start);
      add(name + ".end", span.end);
    };

    const auto add_shot = [&](const std::string &name, cuts::Shot &shot) {
      add(name + ".camera", shot.camera);
      add(name + ".framing", shot.framing);
      add_span(name + ".beats", shot.beats);
    };

    add_each("show.lines", show.lines, [&](const std::string &name, cuts::Line &line) {
      add(name + ".member", line.member);
      add_span(name + ".beats", line.beats);
    });
    add_each("show.cameras", show.cameras, [&](const std::string &name, cuts::Camera &camera) {
      add_each(name + ".framings", camera.framings, [&](const std::string &name, auto &framing) {
        add_each(name + ".features", framing.features, add);
      });
    });
    add_each("show.key_moves", show.key_moves, add_span);
    add_each("show.pins", show.pins, add_shot);
    add_each("earlier.shots", earlier.shots, add_shot);
    add_each("opened", opened, add_span);
    return all;
  }
};

void every_count_and_position_out_of_range_is_named() {
  for (const auto &[name, _] : Input().sizes()) {
    for (int64_t number : {INT64_MIN, -1L, (1L << 56) + 1, INT64_MAX}) {
      Input input;
      *input.sizes().at(name) = number;
      const std::string message = name + " is " + std::to_string(number) + size_range;
      input.check_rejection(message);

      // To renumbering, a negative beat is a mistake in the list.
      if (name.starts_with("earlier") && (number > 0 || name.find("beats") == std::string::npos)) {
        check(thrown<Bug>([&] { cuts::renumber(input.earlier, 100); }).what() ==
              "stored" + message.substr(message.find('.')));
      }
    }
  }

  Input largest;
  largest.wishes.attention = largest.wishes.longest_shot = largest.effort.max_breadth = 1L << 56;
  largest.earlier.shots[1].camera = 1L << 56;
  largest.show.beat_times.back() = cuts::Time(1L << 60);
  largest.revise();
}

void every_other_number_out_of_range_is_named() {
  for (int64_t number : {INT64_MIN, -(1L << 60) - 1, (1L << 60) + 1, INT64_MAX}) {
    Input input;
    input.show.beat_times[5] = cuts::Time(number);
    input.check_rejection("show.beat_times[5] is " + std::to_string(number) +
                          ", but has to be from 0 to 1152921504606846976 microseconds");
  }

  for (int64_t number : {INT64_MIN, 0L, 129L, INT64_MAX}) {
    Input input;
    input.effort.breadth = number;
    input.check_rejection("effort.breadth is " + std::to_string(number) +
                          ", but has to be from 1 to 128, which is effort.max_breadth");
  }

  for (int64_t number : {INT64_MIN, 0L, (1L << 56) + 1}) {
    Input input;
    input.effort.max_breadth = number;
    input.check_rejection("effort.max_breadth is " + std::to_string(number) +
                          ", but has to be from 1 to 72057594037927936");
  }

  FakeCrew too_good, too_quick;
  too_good.quality = 101;
  too_quick.time = -1us;
  cuts::Show show = solo();
  show.pins = {{0, 0, {0, 4}}, {0, 1, {8, 12}}};
  check(thrown<Bug>([&] { cuts::plan(show, too_good); }).what() ==
        "crew.view({0, 0, 0}) is 101, but has to be from 0 to 100"s);
  check(thrown<Bug>([&] { cuts::plan(show, too_quick); }).what() ==
        "crew.move_time({0, 0, 3}, {0, 1, 8}) is -1, "
        "but has to be from 0 to 9223372036854775807 microseconds"s);
}

void the_crews_exception_reaches_the_caller() {
  struct Broken : FakeCrew {
    cuts::Time move_time(const cuts::Aim &, const cuts::Aim &) const override { throw 7; }
  };

  for (int attempt = 0; attempt < 100; attempt++) {
    check(thrown<int>([] { cuts::plan(solo(), Broken()); }) == 7);
  }

  check(cuts::plan(solo(), FakeCrew()).shots.size() == 3);
}

// The proofs assume steady answers, so the last check is all that stands in this crew's way.
void a_crew_that_changes_its_answers_gets_no_plan() {
  struct Fickle : FakeCrew {
    mutable int asked = 0;
    int steady_for = INT_MAX;

    cuts::Time move_time(const cuts::Aim &, const cuts::Aim &) const override {
      return asked++ < steady_for ? time : cuts::Time(1h);
    }
  };

  Fickle steady, fickle;
  cuts::plan(solo(), steady);

  // After the search, the plan's one move is asked about by the check and then by its card.
  fickle.steady_for = steady.asked - 2;
  const std::string message = thrown<Bug>([&] { cuts::plan(solo(), fickle); }).what();
  check(message.find("the plan breaks a rule") != std::string::npos);

  Fickle at_the_card;
  at_the_card.steady_for = steady.asked - 1;
  thrown<Bug>([&] { cuts::plan(solo(), at_the_card); });

  // Whenever the answers change, no card that comes back is rushed.
  for (int questions = 0; questions <= steady.asked; questions++) {
    Fickle crew;
    crew.steady_for = questions;
    try {
      const cuts::Plan plan = cuts::plan(solo(), crew);
      for (const cuts::CueCard &card : plan.cards) {
        for (const cuts::Cue &cue : card) check(!cue.move || cue.move->needed <= cue.move->available);
      }
    } catch (const Bug &stop) {
      check(std::string(stop.what()).find("the plan breaks a rule") != std::string::npos);
    }
  }
}

void threads_plan_different_shows_at_once() {
  std::vector<std::future<void>> threads;
  for (int64_t end = 6; end <= 10; end++) {
    threads.push_back(std::async(std::launch::async, [end] {
      FakeCrew crew;
      crew.time = end * 1ms;
      for (int round = 0; round < 200; round++) {
        const cuts::Plan plan = cuts::plan(solo(end), crew);
        check(same(plan.shots.at(1), {1, 1, {4, end}}));
        check(plan.cards[0].at(1).move.value().needed == crew.time);
      }
    }));
  }

  for (auto &thread : threads) thread.get();
}

void a_revision_has_a_plan_changes_and_cards_to_reprint() {
  const cuts::Plan first = cuts::plan(solo(), FakeCrew());
  cuts::Show show = solo();
  show.pins = {{0, 0, {0, 8}}, {1, 1, {8, 10}}};
  const cuts::Revision revision = cuts::revise(show, FakeCrew(), first);
  check(revision.plan.labels == Labels{"0", "0A", "2"} && revision.plan.retired == Labels{"1"});
  check(revision.plan.cards[1].at(0).label == "0A");
  check(revision.reprints == std::vector<int64_t>{0, 1});

  const std::vector<cuts::Change> &changes = revision.changes;
  check(changes.size() == 4);
  check(changes[0].kind == cuts_ChangeKind_retimed && changes[0].label == "0");
  check(same(changes[0].before.value(), {0, 0, {0, 4}}) && same(*changes[0].after, show.pins[0]));
  check(changes[1].kind == cuts_ChangeKind_dropped && changes[1].before && !changes[1].after);
  check(changes[2].kind == cuts_ChangeKind_new && !changes[2].before && changes[2].after);

  // A revision can be revised in turn. With every beat opened, the first plan's shots come back.
  const cuts::Revision same_again = cuts::revise(solo(), FakeCrew(), revision.plan);
  check(same_again.changes.empty() && same_again.reprints.empty());
  const cuts::Plan reopened = cuts::revise(solo(), FakeCrew(), revision.plan, {{0, 12}}).plan;
  check(reopened.labels == Labels{"0", "0B", "2"} && reopened.retired == Labels{"1", "0A"});
  check(same(reopened.shots[1], first.shots[1]));
}

void a_damaged_label_is_refused() {
  for (const std::string &label : Labels{"1a", "\xff", std::string("1\0", 2)}) {
    cuts::Plan earlier = cuts::plan(solo(), FakeCrew());
    earlier.labels[1] = label;
    const auto refusal = thrown<cuts::NoPlan>([&] { cuts::revise(solo(), FakeCrew(), earlier); });
    check(refusal.reason.kind == cuts_NoPlan_mistake);
    check(refusal.reason.mistake.kind == cuts_Mistake_malformed_label);
    check(refusal.reason.mistake.malformed_label.position == 1);
  }
}

void a_damaged_card_is_only_reprinted() {
  const auto reprints_if = [](auto damage) {
    cuts::Plan earlier = cuts::plan(solo(), FakeCrew());
    damage(earlier.cards[0][1]);
    return cuts::revise(solo(), FakeCrew(), earlier).reprints;
  };

  const std::vector<int64_t> first_card{0};
  check(reprints_if([](cuts::Cue &cue) { cue.number = -1; }).empty());
  check(reprints_if([](cuts::Cue &cue) { cue.label = "\xff"; }) == first_card);
  check(reprints_if([](cuts::Cue &cue) { cue.move.reset(); }) == first_card);
  for (int64_t number : {INT64_MIN, -1L, 1L << 56, (1L << 56) + 1, 1L << 60, INT64_MAX}) {
    check(reprints_if([&](cuts::Cue &cue) { cue.shot.framing = number; }) == first_card);
    check(reprints_if([&](cuts::Cue &cue) { cue.move->needed = cuts::Time(number); }) == first_card);
  }
}

void a_renumbering_has_a_plan_changes_and_cards_to_reprint() {
  cuts::Show show = solo();
  show.pins = {{0, 0, {0, 8}}, {1, 1, {8, 10}}};
  const cuts::Plan stored = cuts::revise(show, FakeCrew(), cuts::plan(solo(), FakeCrew())).plan;
  const auto [plan, changes, reprints] = cuts::renumber(stored, 9);
  check(plan.labels == Labels{"9", "10", "11"} && plan.retired == Labels{"1", "0", "0A", "2"});
  check(changes.size() == 3 && changes[1].before == "0A" && changes[1].after == "10");
  check(reprints == std::vector<int64_t>{0, 1});
  check(plan.cards[0].at(1).label == "11" && plan.cards[0][1].number == 2);
  check(!plan.unmet.empty() && plan.unmet.size() == stored.unmet.size());

  // It can be revised and renumbered in turn.
  check(cuts::revise(show, FakeCrew(), plan).reprints.empty());
  check(cuts::renumber(plan, 9).changes.empty());
  check(cuts::renumber(plan, INT64_MAX).plan.labels[1] == "9223372036854775808");
}

void renumbering_copies_times_moves_and_unmet_wishes_unchecked() {
  for (int64_t number : {INT64_MIN, -7L, 7L, INT64_MAX}) {
    const cuts::Time time(number);
    cuts::Plan stored = cuts::plan(solo(), FakeCrew());
    stored.cards[1][0].on_air = stored.cards[1][0].off_air = time;
    stored.cards[1][0].move = {time, time};
    stored.unmet = {{99, number, number}};

    const cuts::Plan plan = cuts::renumber(stored, 100).plan;
    const cuts::Cue &cue = plan.cards[1].at(0);
    check(cue.label == "101" && cue.on_air == time && cue.off_air == time);
    check(cue.move && cue.move->needed == time && cue.move->available == time);
    check(plan.unmet.size() == 1 && plan.unmet[0].kind == 99);
    check(plan.unmet[0].subject == number && plan.unmet[0].beats == number);
    check(cuts::renumber(stored, 0).reprints.empty());
  }
}

void renumbering_names_each_mistake() {
  const auto refusal_if = [](auto damage, int64_t first = 100) -> std::string {
    cuts::Plan stored = cuts::plan(solo(), FakeCrew());
    damage(stored);
    const auto refusal = thrown<cuts::NoPlan>([&] { cuts::renumber(stored, first); });
    check(refusal.reason.kind == cuts_NoPlan_mistake);
    return refusal.what();
  };

  check(refusal_if([](cuts::Plan &plan) { plan = {}; }) == "the earlier plan has no shots");
  check(refusal_if([](cuts::Plan &plan) { plan.cards.pop_back(); }) ==
        "the earlier plan's shot at position 1 isn't on its camera's card");
  check(refusal_if([](cuts::Plan &) {}, -1) == "the first number is negative");
  check(refusal_if([](cuts::Plan &plan) { plan.retired = {"102"}; }) ==
        "label 102 is retired, so choose another first number");
  check(refusal_if([](cuts::Plan &) {}, 1) ==
        "label 1 would pass to another camera or framing, so choose another first number");

  // The library's types can't hold any of this damage.
  const std::string wrong_cue =
      "the cue at position 0 on card 0 is out of order, "
      "or isn't one of that camera's shots with its position and label";
  const std::string wrong_shot =
      "the earlier plan's shot at position 0 has no beats, or leaves a gap or an overlap before it";
  check(refusal_if([](cuts::Plan &plan) { plan.cards[0][0].label = "\xff"; }) == wrong_cue);
  for (int64_t number : {INT64_MIN, -1L, INT64_MAX}) {
    check(refusal_if([&](cuts::Plan &plan) { plan.cards[0][0].number = number; }) == wrong_cue);
    check(refusal_if([&](cuts::Plan &plan) { plan.cards[0][0].shot.camera = number; }) == wrong_cue);
  }

  check(refusal_if([](cuts::Plan &plan) { plan.shots[0].beats.start = -1; }) == wrong_shot);
  check(refusal_if([](cuts::Plan &plan) { plan.shots[0].beats.end = -1; }) == wrong_shot);
}

}  // namespace

int main() {
  a_plan_has_shots_cards_and_unmet_wishes();
  the_callers_wishes_are_used();
  a_refusal_has_a_reason_and_a_message();
  every_count_and_position_out_of_range_is_named();
  every_other_number_out_of_range_is_named();
  an_error_says_which_number_is_wrong();
  the_crews_exception_reaches_the_caller();
  a_move_can_be_impossible();
  a_crew_that_changes_its_answers_gets_no_plan();
  threads_plan_different_shows_at_once();
  a_revision_has_a_plan_changes_and_cards_to_reprint();
  a_damaged_label_is_refused();
  a_damaged_card_is_only_reprinted();
  a_renumbering_has_a_plan_changes_and_cards_to_reprint();
  renumbering_copies_times_moves_and_unmet_wishes_unchecked();
  renumbering_names_each_mistake();
  std::puts("The C++ tests passed.");
}
