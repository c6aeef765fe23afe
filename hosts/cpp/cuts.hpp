// The C++ interface. Beats, members, cameras and framings are known by their positions, from 0.
// The plain structs come from the generated cuts.h, which documents their fields.
#pragma once

#include <chrono>
#include <cstdint>
#include <optional>
#include <stdexcept>
#include <string>
#include <vector>

// Otherwise gcc warns about each of the caller's classes that holds one of the library's structs.
#ifndef STET_HIDES_NOTHING
#define STET_HIDES_NOTHING
#endif
#include "cuts.h"

namespace cuts {

using Time = std::chrono::microseconds;
using Span = cuts_Span;            // {start, end}, where the end isn't included
using Line = cuts_Line;            // {member, beats}
using Shot = cuts_Shot;            // {camera, framing, beats}
using Aim = cuts_Aim;              // {camera, framing, beat}
using UnmetWish = cuts_UnmetWish;  // {kind, subject, beats}

struct Wishes : cuts_Wishes {
  Wishes() : cuts_Wishes(cuts_default_wishes()) {}
};

// If you raise `breadth` above `max_breadth`, raise that too.
struct Effort : cuts_Effort {
  Effort() : cuts_Effort(cuts_default_effort()) {}
};

struct Framing {
  std::vector<int64_t> features;  // The members whom it draws the eye to.
  bool is_wide = false;           // Whether it shows the whole dance.
};

struct Camera {
  std::vector<Framing> framings;
};

struct Show {
  std::vector<Time> beat_times;  // When each beat begins, and then when the last one ends.
  int64_t member_count = 0;
  std::vector<Line> lines;
  std::vector<Span> key_moves;
  std::vector<Camera> cameras;
  int64_t min_shot = 0;  // In beats. It has to be set.
  std::vector<Shot> pins;
};

// The crew's choreography and camera models. During one call of `plan` or `revise`, the same
// question has to get the same answer. Questions come on the calling thread, and an exception ends
// the call.
class Crew {
 public:
  virtual ~Crew() = default;

  // The picture's quality, from 0 to 100, or nothing if the view is blocked.
  virtual std::optional<int> view(const Aim &aim) const = 0;

  // How long a camera needs between the last beat of one of its shots and the first of its next.
  // This is asked even if both have the same framing. Return Time::max() if it can't be done.
  // The times needn't be consistent: a detour through other shots may be quicker than a direct move.
  virtual Time move_time(const Aim &from, const Aim &to) const = 0;
};

struct Move {
  Time needed, available;
};

struct Cue {
  int64_t number;  // The shot's position in the running list.
  Shot shot;
  Time on_air, off_air;
  std::optional<Move> move;  // A camera's first shot is set up before the song, and has none.
  std::string label;
};

using CueCard = std::vector<Cue>;

// This is plain data. To revise or renumber a plan later, store all of it.
struct Plan {
  std::vector<Shot> shots;     // The running list.
  std::vector<CueCard> cards;  // One for each camera.
  std::vector<UnmetWish> unmet;
  std::vector<std::string> labels;   // What the crew calls each shot, such as "12" or "12A".
  std::vector<std::string> retired;  // The labels that have gone out of use so far.
};

struct Change {
  cuts_ChangeKind kind;  // cuts_ChangeKind_new, _dropped or _retimed
  std::string label;
  std::optional<Shot> before, after;  // A new shot has no `before`, and a dropped one no `after`.
};

struct Revision {
  Plan plan;
  std::vector<Change> changes;    // By first beat, with dropped shots first in a tie.
  std::vector<int64_t> reprints;  // The cameras whose cards have to be reprinted, in order.
};

struct LabelChange {
  std::string before, after;
};

struct Renumbering {
  Plan plan;
  std::vector<LabelChange> changes;  // One for each shot whose label changed, in running order.
  std::vector<int64_t> reprints;     // The cameras that have such a shot, in order.
};

struct NoPlan : std::runtime_error {
  NoPlan(const std::string &message, cuts_NoPlan why) : std::runtime_error(message), reason(why) {}
  cuts_NoPlan reason;
};

// Throws NoPlan if the show has a mistake or its pins can't be kept. Throws std::logic_error for a
// bug, such as a negative position, a quality over 100 or a negative time to move, and says which
// number is wrong. Counts and positions go up to 2^56, which will do for "no limit".
Plan plan(const Show &show, const Crew &crew, const Wishes &wishes = {}, const Effort &effort = {});

// Plans the show as it now stands, changing as little of an earlier plan or revision as it can
// outside the opened spans. It throws as `plan` does, and also throws NoPlan for a mistake in the
// earlier shots, their labels or the opened spans.
Revision revise(const Show &show, const Crew &crew, const Plan &earlier,
                const std::vector<Span> &opened = {}, const Wishes &wishes = {},
                const Effort &effort = {});

// Labels a stored plan's shots with plain numbers that count up from `first`, and changes nothing
// else. Throws NoPlan for a mistake in the stored shots, labels or cards. It also does if `first` is
// negative, or would bring back a retired label or pass one to another camera or framing, as a
// number above all those used so far never would. Throws std::logic_error for a bug, such as a
// negative camera or framing in the running list.
Renumbering renumber(const Plan &stored, int64_t first);

}  // namespace cuts
