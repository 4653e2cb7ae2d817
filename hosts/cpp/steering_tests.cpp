// Tests steering from C++, on random viaducts and at full size.

#include <chrono>

#include "trials.hpp"

namespace {

// A survey with a pier every 32 m, of which some are out of reach of the plain fit.
struct Viaduct {
  Sample sample;
  railway::Limits limits;
  railway::Alignment plain;
};

// The track wanders off its design in long waves, and one pier in 80 starts a run that has drifted
// 10 to 18 mm further. Each support can move 10 mm either way.
Viaduct drifted_viaduct(const std::vector<Shape> &shapes, const railway::Limits &limits, Dice &dice) {
  double height = dice.between(0, 0.004), length = dice.between(1000, 6000), drift = 0;
  int piers_left = 0;
  Sample sample;
  sample.points = survey(shapes, 32, [&](double at) {
    if (piers_left-- <= 0) {
      bool is_run = dice.chance(1.0 / 80);
      piers_left = is_run ? dice.bits() % 8 : 0;
      drift = is_run ? (dice.chance(0.5) ? 1 : -1) * dice.between(0.010, 0.018) : 0;
    }
    double wave = height * std::sin(2 * M_PI * at / length);
    return sample.errors.emplace_back(wave + drift + 0.001 * dice.normal());
  });
  for (auto &point : sample.points) point.adjustment_left = point.adjustment_right = 0.01;
  return {sample, limits, checked_fit(sample.points, limits)};
}

// One of usual proportions, or else one whose curves are mostly at their limits.
Viaduct any_drifted_viaduct(Dice &dice) {
  int curves = 1 + dice.bits() % 4;
  if (dice.chance(0.7)) return drifted_viaduct(random_line(dice, curves), high_speed, dice);
  railway::Limits limits = dice.chance(0.5) ? high_speed : railway::Limits{5500, 300, 200, 0.02};
  return drifted_viaduct(line_at_limits(dice, curves, limits, 0.7), limits, dice);
}

// The points' offsets from another line of the same elements. It's the plain fit of a survey that
// waves about the first line by up to 12 mm. Returns none if that comes out with other elements.
std::optional<std::vector<double>> offsets_from_a_line_near(const Viaduct &viaduct, Dice &dice) {
  double height = dice.between(0.002, 0.012), length = dice.between(500, 8000), phase = dice.between(0, 7);
  std::vector<Walker> walkers;
  for (const auto &element : viaduct.plain.elements) walkers.push_back(walker_of(element));
  std::vector<railway::Point> points;
  std::vector<double> offsets;
  for (const auto &measured : viaduct.plain.measurements) {
    Walker &walker = walkers[measured.element];
    walker.go_to(measured.chainage - viaduct.plain.elements[measured.element].start_chainage);
    double wave = height * std::sin(2 * M_PI * measured.chainage / length + phase);
    points.push_back({double(walker.beside(wave).real()), double(walker.beside(wave).imag()), 0, 0});
    offsets.push_back(measured.offset - wave);
  }

  auto other = railway::fit(points, viaduct.limits);
  auto kind = &railway::Element::kind;
  if (!std::ranges::equal(other.elements, viaduct.plain.elements, {}, kind, kind)) return {};
  for (size_t i = 0; i < offsets.size(); i++) offsets[i] += other.measurements[i].offset;
  return offsets;
}

// Draws a line near the plain fit, and sets each adjustment and bound on shift to clear it by 0.5 mm
// or not much more. Of the supports that it moves away from, the share `lost_causes` can't reach it.
// Returns whether steering does as well as that line.
bool matches_a_known_line(Viaduct viaduct, double lost_causes, Dice &dice) {
  auto &[sample, limits, plain] = viaduct;
  auto &points = sample.points;
  std::optional<std::vector<double>> found;
  for (int tries = 0; !(found = offsets_from_a_line_near(viaduct, dice)); tries++) CHECK(tries < 100);
  const auto &known = *found;
  double max_shift = 0, slack = dice.chance(0.5) ? 0.02 : 0.002, squares = 0;
  size_t listed = 0;
  std::vector<size_t> held;
  for (size_t i = 0; i < points.size(); i++) {
    double shift = std::abs(plain.measurements[i].offset - known[i]);
    max_shift = std::max(max_shift, shift + 0.0005);
    squares += shift * shift;
    if (shift <= 0.0005 && dice.chance(0.1)) held.push_back(i);

    points[i].adjustment_left = std::max(0.0, known[i] + 0.0005 + dice.between(0, slack));
    points[i].adjustment_right = std::max(0.0, -known[i] + 0.0005 + dice.between(0, slack));
    double plain_offset = plain.measurements[i].offset;
    if (dice.chance(lost_causes) && std::abs(known[i]) > std::abs(plain_offset)) {
      double &adjustment = plain_offset > 0 ? points[i].adjustment_left : points[i].adjustment_right;
      adjustment = dice.between(0, std::abs(plain_offset));
      listed += known[i] > points[i].adjustment_left || -known[i] > points[i].adjustment_right;
    }
  }

  auto steered = checked_steer(points, limits, railway::fit(points, limits), max_shift, held);
  for (double shift : steered.shift) squares -= shift * shift;
  size_t left = steered.beyond_adjustment.size();
  return left < listed || (left == listed && squares >= 0);
}

void a_line_that_clears_all_is_found(Dice &dice) {
  CHECK(matches_a_known_line(any_drifted_viaduct(dice), 0, dice));
}

void lost_causes_stop_no_others(Dice &dice) {
  CHECK(matches_a_known_line(any_drifted_viaduct(dice), 0.3, dice));
}

// Each turns by 20 seconds to half a degree, so a small shift can move its joins a long way.
void slight_curves_are_steered(Dice &dice) {
  std::vector<Shape> shapes{{dice.between(1000, 3000), 0, 0}};
  for (int i = 0; i < 2; i++) {
    double transition = dice.between(100, 300), arc = dice.between(100, 400);
    double side = dice.chance(0.5) ? 1 : -1;
    double bend = side * std::pow(10, dice.between(-4, -2)) / (transition + arc);
    shapes.insert(shapes.end(), {{transition, 0, bend}, {arc, bend, bend}, {transition, bend, 0}});
    shapes.push_back({dice.between(500, 3000), 0, 0});
  }
  CHECK(matches_a_known_line(drifted_viaduct(shapes, high_speed, dice), 0, dice));
}

void a_long_line_at_its_limits_is_steered(Dice &dice) {
  auto shapes = line_at_limits(dice, 40, high_speed, 0.5);
  CHECK(matches_a_known_line(drifted_viaduct(shapes, high_speed, dice), 0, dice));
}

// It's 115 km long, and the search once spared two supports on one straight in place of five.
void a_clash_is_settled_where_it_is(Dice &dice) {
  auto [sample, limits, plain] = drifted_viaduct(random_line(dice, 25), high_speed, dice);
  CHECK(checked_steer(sample.points, limits, plain, 0.02).spared.size() >= 99);
}

// Steers the points in under a minute, which is the most that a crew is to wait.
railway::Steered timed_steer(const std::vector<railway::Point> &points, size_t least_listed) {
  auto plain = checked_fit(points, high_speed);
  CHECK(plain.beyond_adjustment.size() >= least_listed);
  auto start = std::chrono::steady_clock::now();
  auto steered = checked_steer(points, high_speed, plain, 0.02);
  CHECK(std::chrono::steady_clock::now() - start < std::chrono::minutes(1));
  return steered;
}

// With this seed it's 110 km long.
void a_long_viaduct_is_steered_in_time(Dice &dice) {
  auto viaduct = drifted_viaduct(random_line(dice, 25), high_speed, dice);
  CHECK(timed_steer(viaduct.sample.points, 200).spared.size() >= 175);
}

// With this seed it's 11 km long, and every fastener is a support.
void a_dense_survey_is_steered_in_time(Dice &dice) {
  CHECK(timed_steer(sample_of(random_line(dice, 2), 0.65, true, dice).points, 700).spared.size() >= 180);
}

}  // namespace

int main() {
  RUN(a_line_that_clears_all_is_found, 100);
  // These were once lost, when a step made up for its errors with lengths that were at their limits.
  for (int seed : {548, 855, 866}) RUN_SEED(a_line_that_clears_all_is_found, seed);
  RUN(lost_causes_stop_no_others, 40);
  RUN(slight_curves_are_steered, 20);
  for (int seed : {198, 989}) RUN_SEED(slight_curves_are_steered, seed);  // These once had none spared.
  RUN(a_long_line_at_its_limits_is_steered, 1);
  RUN_SEED(a_clash_is_settled_where_it_is, 3);
  RUN_SEED(a_long_viaduct_is_steered_in_time, 0);
  RUN_SEED(a_dense_survey_is_steered_in_time, 2);
  return failures > 0;
}
