// Tests leaving points out from C++, against the same surveys with those points deleted.

#include "trials.hpp"

namespace {

// An answer that keeps the rules, or else a refusal.
struct Outcome {
  std::optional<railway::Alignment> alignment;
  std::optional<railway::Refused> refused;
};

Outcome outcome_of(const std::vector<railway::Point> &points, const railway::Limits &limits) {
  try {
    return {checked_fit(points, limits), {}};
  } catch (const railway::Refused &refused) {
    return {{}, refused};
  }
}

// Checks the answer or the refusal against that of the other points alone.
std::optional<railway::Alignment> compared_fit(const std::vector<railway::Point> &points,
                                               const railway::Limits &limits) {
  std::vector<railway::Point> others;
  std::vector<size_t> indexes;
  for (size_t i = 0; i < points.size(); i++) {
    if (points[i].left_out) continue;
    others.push_back(points[i]);
    indexes.push_back(i);
  }

  auto [alignment, refused] = outcome_of(points, limits);
  if (lone_end_of(points) || lone_end_of(others)) return alignment;  // checked_fit has checked that rule.

  auto without = outcome_of(others, limits);
  if (without.refused) {
    CHECK(refused && refused->kind == without.refused->kind);
    CHECK(!refused->point || refused->point == indexes[*without.refused->point]);
  } else if (refused) {
    CHECK(refused->kind == alignment_Problem_no_fit);
  } else {
    for (size_t at = 0; at < indexes.size(); at++) {
      double offset = alignment->measurements[indexes[at]].offset;
      CHECK(std::abs(offset - without.alignment->measurements[at].offset) <= 1e-4);
    }
  }
  return alignment;
}

// The same, for a survey that mustn't be refused.
railway::Alignment found_fit(const std::vector<railway::Point> &points, const railway::Limits &limits) {
  auto alignment = compared_fit(points, limits);
  CHECK(alignment);
  return *alignment;
}

// In each kilometer, up to 150 m of piers have shifted by up to 0.3 m, and are left out. The first
// such stretch begins with the first point, and the straight after it has README.md's margin.
void shifted_piers_get_true_corrections(Dice &dice) {
  auto shapes = random_line(dice, 2);
  shapes.front().length += 200;
  double spacing = random_spacing(dice), reach = dice.between(0, 150), shift = dice.between(-0.3, 0.3);
  auto is_shifted = [&](double at) { return std::fmod(at, 1000) <= reach; };
  std::vector<double> errors;
  auto points = survey(shapes, spacing, [&](double at) {
    return errors.emplace_back(0.001 * dice.normal() + (is_shifted(at) ? shift : 0));
  });
  for (size_t i = 0; i < points.size(); i++) points[i].left_out = is_shifted(i * spacing);

  auto alignment = found_fit(points, high_speed);
  for (size_t i = 0; i < points.size(); i++) {
    CHECK(std::abs(alignment.measurements[i].offset - errors[i]) < 0.005);
    CHECK(std::abs(alignment.measurements[i].chainage - i * spacing) < 0.005);
  }
}

// The points in the fit may begin and end in an element of any kind.
void long_ends_are_left_out(Dice &dice) {
  auto points = sample_of(random_line(dice, 2), dice.between(8, 33), false, dice).points;
  size_t from = dice.between(0, 0.45) * points.size(), to = dice.between(0.55, 1) * points.size();
  for (size_t i = 0; i < points.size(); i++) points[i].left_out = i < from || i >= to;
  auto alignment = found_fit(points, high_speed);
  CHECK(ends_are_abreast(alignment) == std::pair(true, true));
  checked_steer(points, high_speed, alignment, 0.02);
}

// Up to three inner points are out by 10 m to 10,000 km, in any direction. The one support is 2 mm
// short, so sliding the whole line over would spare it.
void mistyped_points_are_left_out(Dice &dice) {
  auto points = sample_of(random_line(dice, 1 + dice.bits() % 6), 32.7, false, dice).points;
  for (auto &point : points) point.adjustment_left = point.adjustment_right = INFINITY;
  for (int left = 1 + dice.bits() % 3; left > 0; left--) {
    auto &point = points[2 + dice.bits() % (points.size() - 4)];
    double size = dice.magnitude(1, 7), heading = dice.between(0, 2 * M_PI);
    point = {point.north + size * std::cos(heading), point.east + size * std::sin(heading), INFINITY,
             INFINITY, true};
  }

  auto alignment = found_fit(points, high_speed);
  CHECK(ends_are_abreast(alignment) == std::pair(true, true));
  size_t at = dice.bits() % points.size();
  double offset = std::abs(alignment.measurements[at].offset);
  points[at].adjustment_left = points[at].adjustment_right = std::max(offset - 0.002, 0.0005);
  CHECK(checked_steer(points, high_speed, checked_fit(points, high_speed), 0.003).beyond_adjustment.empty());
}

// Up to five points are left out at each end, and the outermost of the others is out by 200 m or more.
void a_mistyped_point_beside_a_left_out_end(Dice &dice) {
  auto points = sample_of(random_line(dice, 1), dice.between(8, 33), false, dice).points;
  size_t first = 1 + dice.bits() % 5, last = points.size() - 2 - dice.bits() % 5;
  for (size_t i = 0; i < points.size(); i++) points[i].left_out = i < first || i > last;
  size_t bad = dice.chance(0.5) ? first : last;
  double size = 200 * dice.magnitude(0, 4), heading = dice.between(0, 2 * M_PI);
  points[bad].north += size * std::cos(heading);
  points[bad].east += size * std::sin(heading);

  auto refused = outcome_of(points, high_speed).refused;
  CHECK(refused && refused->kind == alignment_Problem_lone_end && refused->point == bad);
}

// It may be refused, but any answer has to keep the rules.
void points_are_left_out_of_nonsense(Dice &dice) {
  auto [points, limits] = drunkards_walk(dice);
  double share = dice.between(0, 0.7);
  for (auto &point : points) point.left_out = dice.chance(share);
  if (auto plain = compared_fit(points, limits)) {
    checked_steer(points, limits, *plain, dice.magnitude(-3, 4));
  }
}

}  // namespace

int main() {
  RUN(shifted_piers_get_true_corrections, 40);
  RUN(long_ends_are_left_out, 100);
  RUN(mistyped_points_are_left_out, 100);
  RUN(a_mistyped_point_beside_a_left_out_end, 100);
  RUN(points_are_left_out_of_nonsense, 300);
  return failures > 0;
}
