// What the C++ tests share.
#pragma once

#include <ctime>
#include <map>
#include <source_location>
#include <typeinfo>

#include "cuts.hpp"
#include "rehearsal.hpp"

// No error of the library's has this type, so a test can't mistake one for the other.
struct FailedCheck : std::runtime_error {
  using std::runtime_error::runtime_error;
};

inline void check(bool holds, const char *fault = "a wrong answer",
                  std::source_location where = std::source_location::current()) {
  if (holds) return;
  throw FailedCheck(where.file_name() + (":" + std::to_string(where.line())) + ": " + fault);
}

// Returns what a call throws, which has to be of exactly this type.
template <class Error>
Error thrown(auto call, std::source_location where = std::source_location::current()) {
  std::optional<Error> caught;
  try {
    call();
  } catch (const Error &error) {
    check(typeid(error) == typeid(Error), "the wrong type of exception", where);
    caught = error;
  }

  check(caught.has_value(), "no exception", where);
  return *caught;
}

// The time is the processor's, so that other work on the machine doesn't count.
inline double seconds_for(auto call) {
  const std::clock_t start = std::clock();
  call();
  return double(std::clock() - start) / CLOCKS_PER_SEC;
}

inline void check_rules(const cuts::Show &show, const cuts::Crew &crew, const cuts::Plan &plan) {
  std::map<int64_t, cuts::Shot> by_camera, by_start;
  int64_t covered = 0;
  for (const cuts::Shot &shot : plan.shots) {
    check(shot.beats.start == covered, "a gap or an overlap");
    check(shot.beats.end - covered >= show.min_shot, "a short shot");
    if (by_camera.contains(shot.camera)) {
      const cuts::Shot &last = by_camera[shot.camera];
      const cuts::Time needed = crew.move_time({last.camera, last.framing, last.beats.end - 1},
                                               {shot.camera, shot.framing, covered});
      check(show.beat_times[last.beats.end] + needed <= show.beat_times[covered], "a late camera");
    }

    by_camera[shot.camera] = by_start[covered] = shot;
    covered = shot.beats.end;
  }

  check(covered + 1 == std::ssize(show.beat_times), "an early end");
  for (const cuts::Shot &pin : show.pins) {
    const cuts::Shot &shot = by_start.at(pin.beats.start);
    check(shot.camera == pin.camera && shot.framing == pin.framing, "a changed pin");
    check(shot.beats.end == pin.beats.end, "a pin of the wrong length");
  }
}

inline cuts::Plan checked_plan(const cuts::Show &show, const cuts::Crew &crew,
                               const cuts::Wishes &wishes = {}) {
  const cuts::Plan plan = cuts::plan(show, crew, wishes);
  check_rules(show, crew, plan);
  return plan;
}

inline cuts::Revision checked_revision(const cuts::Show &show, const cuts::Crew &crew,
                                       const cuts::Plan &earlier,
                                       const std::vector<cuts::Span> &opened = {}) {
  const cuts::Revision revision = cuts::revise(show, crew, earlier, opened);
  check_rules(show, crew, revision.plan);
  return revision;
}

inline std::vector<cuts::Aim> aims_of(const cuts::Plan &plan) {
  std::vector<cuts::Aim> aims;
  for (const auto &[camera, framing, beats] : plan.shots) {
    for (int64_t beat = beats.start; beat < beats.end; beat++) aims.push_back({camera, framing, beat});
  }

  return aims;
}

inline bool has(const cuts::Span &span, int64_t beat) { return span.start <= beat && beat < span.end; }

inline int64_t changed_beats(const cuts::Plan &plan, const cuts::Plan &earlier,
                             const std::vector<cuts::Span> &opened = {}) {
  const std::vector<cuts::Aim> before = aims_of(earlier);
  return std::ranges::count_if(aims_of(plan), [&](const cuts::Aim &aim) {
    if (std::ranges::any_of(opened, [&](auto &span) { return has(span, aim.beat); })) return false;
    return aim.camera != before[aim.beat].camera || aim.framing != before[aim.beat].framing;
  });
}

// These cameras often move more slowly than the dancers, so many of their pins need a detour.
template <int slowness>
struct SlowRehearsal : Rehearsal {
  using Rehearsal::Rehearsal;

  cuts::Time move_time(const cuts::Aim &from, const cuts::Aim &to) const override {
    return slowness * Rehearsal::move_time(from, to);
  }
};
