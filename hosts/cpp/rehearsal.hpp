// A stand-in for the crew's tool: a made-up song, dancers who change places, and cameras around
// the front of the stage. Distances are in meters, with y pointing away from the audience.
#pragma once

#include <algorithm>
#include <cmath>
#include <complex>

#include "cuts.hpp"

class Rehearsal : public cuts::Crew {
 public:
  cuts::Show show;

  // It needs at least two members. The last one is a dancer who has no lines.
  Rehearsal(int beats, int members, int cameras) {
    for (int beat = 0; beat <= beats; beat++) show.beat_times.push_back(beat * beat_length);
    show.member_count = members;
    show.min_shot = 2;
    for (int start = phrase; start + 2 * phrase <= beats; start += phrase) {
      show.lines.push_back({lead(start / phrase), {start, start + phrase}});
      if (start / phrase % 4 == 3) show.key_moves.push_back({start + phrase / 2, start + phrase});
    }

    // Every camera has a close-up of each member. Every third has a wide view after those.
    show.cameras.resize(cameras);
    for (int camera = 0; camera < cameras; camera++) {
      auto &framings = show.cameras[camera].framings;
      for (int member = 0; member < members; member++) framings.push_back({{member}, false});
      if (camera % 3 == 0) framings.push_back({{}, true});
    }
  }

  std::optional<int> view(const cuts::Aim &aim) const override {
    const Point sight = target(aim) - camera_place(aim.camera);
    const double facing = sight.imag() / std::abs(sight);
    if (is_wide(aim)) return static_cast<int>(75 * facing);

    for (int other = 0; other < show.member_count; other++) {
      // Where they stand, if the line of sight runs from 0 to 1.
      const Point along = (dancer_place(other, aim.beat) - camera_place(aim.camera)) / sight;
      const bool is_in_line = std::abs(along.imag()) * std::abs(sight) < 0.3;
      if (other != aim.framing && along.real() < 1 && is_in_line) return std::nullopt;
    }

    return static_cast<int>(100 * facing * (1 - std::abs(sight) / 30));
  }

  cuts::Time move_time(const cuts::Aim &from, const cuts::Aim &to) const override {
    const Point place = camera_place(from.camera);
    const double pan = std::abs(std::arg((target(to) - place) / (target(from) - place)));
    const double focus = from.framing == to.framing ? 0 : 1.2;
    const double zoom = is_wide(from) == is_wide(to) ? 0 : 1.5;
    return std::chrono::ceil<cuts::Time>(std::chrono::duration<double>(4 * pan + focus + zoom));
  }

 private:
  using Point = std::complex<double>;
  static constexpr cuts::Time beat_length{480'000};  // 125 beats a minute
  static constexpr int phrase = 8;

  bool is_wide(const cuts::Aim &aim) const { return aim.framing == show.member_count; }

  int64_t lead(int64_t phrase_number) const { return phrase_number % (show.member_count - 1); }

  // Numbers the places in a row from its middle outward: 0, 1, -1, 2, -2 and so on.
  static double from_middle(int64_t place) { return place % 2 ? (place + 1) / 2 : -place / 2; }

  Point camera_place(int64_t camera) const {
    return {from_middle(camera) * 12 / show.cameras.size(), -6};
  }

  // The group stands in a V, with the phrase's lead at its point.
  Point formation_place(int64_t member, int64_t phrase_number) const {
    const int64_t count = show.member_count;
    const double x = from_middle((member + count - lead(phrase_number)) % count) * 8 / count;
    return {x, std::abs(x)};
  }

  // They walk to their next places during the last three beats of a phrase.
  Point dancer_place(int64_t member, int64_t beat) const {
    const double walked = std::max<int64_t>(beat % phrase - 4, 0) / 4.0;
    return formation_place(member, beat / phrase) * (1 - walked) +
           formation_place(member, beat / phrase + 1) * walked;
  }

  Point target(const cuts::Aim &aim) const {
    return is_wide(aim) ? Point(0, 1.5) : dancer_place(aim.framing, aim.beat);
  }
};
