// Plans a short song for five members and four cameras, and prints the crew's paperwork. Then it
// revises the plan and renumbers it, and prints what each has changed. Shots go by their labels.
// Cameras, beats and lines are printed from 1, as a crew counts them.
#include <cinttypes>
#include <cstdio>

#include "cuts.hpp"
#include "rehearsal.hpp"

namespace {

// The framings' names. Those of the close-ups are also the members'.
const char *const names[] = {"Haeun", "Jiwoo", "Sora", "Minseo", "Yerin", "wide"};

double seconds(cuts::Time time) { return std::chrono::duration<double>(time).count(); }

void print_running_list(const cuts::Plan &plan) {
  std::puts("RUNNING LIST");
  for (size_t number = 0; number < plan.shots.size(); number++) {
    const cuts::Shot &shot = plan.shots[number];
    std::printf("%3s  beats %2" PRId64 "-%-2" PRId64 "  camera %" PRId64 "  %s\n",
                plan.labels[number].c_str(), shot.beats.start + 1, shot.beats.end, shot.camera + 1,
                names[shot.framing]);
  }
}

void print_card(size_t camera, const cuts::CueCard &card) {
  std::printf("\nCAMERA %zu\n", camera + 1);
  for (const cuts::Cue &cue : card) {
    std::printf("%3s  %5.2f-%5.2f s  %-6s  ", cue.label.c_str(), seconds(cue.on_air),
                seconds(cue.off_air), names[cue.shot.framing]);
    if (cue.move) {
      std::printf("move takes %.1f s of %.1f s\n", seconds(cue.move->needed),
                  seconds(cue.move->available));
    } else {
      std::puts("set up before the song");
    }
  }
}

std::string describe(const cuts::UnmetWish &wish, const cuts::Show &show, const cuts::Plan &plan) {
  const std::string number = std::to_string(wish.subject + 1);
  switch (wish.kind) {
    case cuts_WishKind_clear_view:
      return "Shot " + plan.labels[wish.subject] + " is blocked for";
    case cuts_WishKind_visible_cut:
      return "Shot " + plan.labels[wish.subject] + " repeats the picture before it for";
    case cuts_WishKind_singer:
      return "Line " + number + " misses " + names[show.lines[wish.subject].member] + " for";
    case cuts_WishKind_key_move:
      return "Key move " + number + " isn't seen wide for";
    case cuts_WishKind_attention:
      return std::string(names[wish.subject]) + " is short of attention by";
    case cuts_WishKind_pace:
      return "Shot " + plan.labels[wish.subject] + " drags for";
  }

  throw std::logic_error("an unknown kind of wish");
}

void print_unmet(const cuts::Show &show, const cuts::Plan &plan) {
  std::puts("\nUNMET WISHES");
  for (const cuts::UnmetWish &wish : plan.unmet) {
    std::printf("  %s %" PRId64 " %s\n", describe(wish, show, plan).c_str(), wish.beats,
                wish.beats == 1 ? "beat" : "beats");
  }
}

std::string describe(const cuts::Span &beats) {
  return "beats " + std::to_string(beats.start + 1) + "-" + std::to_string(beats.end);
}

void print_change(const cuts::Change &change) {
  const cuts::Shot &shot = change.after ? *change.after : *change.before;
  const std::string what = !change.before  ? "is new"
                           : !change.after ? "is dropped"
                                           : "was " + describe(change.before->beats);
  std::printf("%3s  %-11s  camera %" PRId64 "  %-6s  %s\n", change.label.c_str(),
              describe(shot.beats).c_str(), shot.camera + 1, names[shot.framing], what.c_str());
}

void print_reprints(const std::vector<int64_t> &cameras, const cuts::Plan &plan) {
  std::puts("\nCARDS TO REPRINT");
  for (int64_t camera : cameras) print_card(camera, plan.cards[camera]);
}

void print_revision(const cuts::Show &show, const cuts::Revision &revision) {
  std::puts("\nCHANGES AFTER REHEARSAL");
  for (const cuts::Change &change : revision.changes) print_change(change);
  print_reprints(revision.reprints, revision.plan);
  print_unmet(show, revision.plan);
}

void print_renumbering(const cuts::Renumbering &renumbering) {
  std::puts("\nNEW LABELS FOR THE LIVE SHOW");
  for (const cuts::LabelChange &change : renumbering.changes) {
    std::printf("%3s  is now %s\n", change.before.c_str(), change.after.c_str());
  }

  print_reprints(renumbering.reprints, renumbering.plan);
}

}  // namespace

int main() {
  const Rehearsal rehearsal(64, 5, 4);
  cuts::Show show = rehearsal.show;

  // The director wants to open wide, and to end on Yerin.
  show.pins = {{.camera = 0, .framing = 5, .beats = {0, 4}},
               {.camera = 1, .framing = 4, .beats = {60, 64}}};

  cuts::Wishes wishes;
  wishes.attention = 8;
  try {
    const cuts::Plan plan = cuts::plan(show, rehearsal, wishes);
    print_running_list(plan);
    for (size_t camera = 0; camera < plan.cards.size(); camera++) {
      print_card(camera, plan.cards[camera]);
    }

    print_unmet(show, plan);

    // After rehearsal, the director wants a look at Minseo during Haeun's line.
    show.pins.push_back({.camera = 3, .framing = 3, .beats = {36, 40}});
    const cuts::Revision revision = cuts::revise(show, rehearsal, plan, /*opened=*/{}, wishes);
    print_revision(show, revision);

    // Plain numbers are easier to call in the live show.
    print_renumbering(cuts::renumber(revision.plan, 100));
  } catch (const cuts::NoPlan &refusal) {
    std::fprintf(stderr, "No plan: %s\n", refusal.what());
    return 1;
  }
}
