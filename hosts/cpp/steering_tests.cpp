// Tests steering from C++, on random viaducts and at full size.

#include <chrono>

#include "trials.hpp"

namespace {

// A survey with a pier every 32 m, of which some are out of reach of the plain fit.
struct Viaduct {
  Sample sample;
  railway::Limits limits;
  railway::Alignment plain;
};

// The track wanders off its design in long waves, and one pier in 80 starts a run that has drifted
// 10 to 18 mm further. Each support can move 10 mm either way.
Viaduct drifted_viaduct(const std::vector<Shape> &shapes, const railway::Limits &limits, Dice &dice) {
  double height = dice.between(0, 0.004), length = dice.between(1000, 6000), drift = 0;
  int piers_left = 0;
  Sample sample;
  sample.points = survey(shapes, 32, [&](double at) {
    if (piers_left-- <= 0) {
      bool is_run = dice.chance(1.0 / 80);
      piers_left = is_run ? dice.bits() % 8 : 0;
      drift = is_run ? dice.side() * dice.between(0.010, 0.018) : 0;
    }
    double wave = height * std::sin(2 * M_PI * at / length);
    return sample.errors.emplace_back(wave + drift + 0.001 * dice.normal());
  });
  for (auto &point : sample.points) point.adjustment_left = point.adjustment_right = 0.01;
  return {sample, limits, checked_fit(sample.points, limits)};
}

// One of usual proportions, or else one whose curves are mostly at their limits.
Viaduct any_drifted_viaduct(Dice &dice) {
  int curves = 1 + dice.bits() % 4;
  if (dice.chance(0.7)) return drifted_viaduct(random_line(dice, curves), high_speed, dice);
  railway::Limits limits = dice.chance(0.5) ? high_speed : railway::Limits{5500, 300, 200, 0.02};
  return drifted_viaduct(line_at_limits(dice, curves, limits, 0.7), limits, dice);
}

// The points' offsets from another line of the same elements. It's the plain fit of a survey that
// waves about the first line by up to 12 mm. Returns none if that comes out with other elements.
std::optional<std::vector<double>> offsets_from_a_line_near(const Viaduct &viaduct, Dice &dice) {
  double height = dice.between(0.002, 0.012), length = dice.between(500, 8000), phase = dice.between(0, 7);
  std::vector<Walker> walkers;
  for (const auto &element : viaduct.plain.elements) walkers.push_back(walker_of(element));
  std::vector<railway::Point> points;
  std::vector<double> offsets;
  for (const auto &measured : viaduct.plain.measurements) {
    Walker &walker = walkers[measured.element];
    walker.go_to(measured.chainage - viaduct.plain.elements[measured.element].start_chainage);
    double wave = height * std::sin(2 * M_PI * measured.chainage / length + phase);
    points.push_back({double(walker.beside(wave).real()), double(walker.beside(wave).imag()), 0, 0});
    offsets.push_back(measured.offset - wave);
  }

  auto other = railway::fit(points, viaduct.limits);
  auto kind = &railway::Element::kind;
  if (!std::ranges::equal(other.elements, viaduct.plain.elements, {}, kind, kind)) return {};
  for (size_t i = 0; i < offsets.size(); i++) offsets[i] += other.measurements[i].offset;
  return offsets;
}

// Draws a line near the plain fit, and sets each adjustment and bound on shift to clear it by 0.5 mm
// or not much more. Of the supports that it moves away from, the share `lost_causes` can't reach it.
// Returns whether steering does as well as that line.
bool matches_a_known_line(Viaduct viaduct, double lost_causes, Dice &dice) {
  auto &[sample, limits, plain] = viaduct;
  auto &points = sample.points;
  std::optional<std::vector<double>> found;
  for (int tries = 0; !(found = offsets_from_a_line_near(viaduct, dice)); tries++) CHECK(tries < 100);
  const auto &known = *found;
  double max_shift = 0, slack = dice.chance(0.5) ? 0.02 : 0.002, squares = 0;
  size_t listed = 0;
  std::vector<size_t> held;
  for (size_t i = 0; i < points.size(); i++) {
    double shift = std::abs(plain.measurements[i].offset - known[i]);
    max_shift = std::max(max_shift, shift + 0.0005);
    squares += shift * shift;
    if (shift <= 0.0005 && dice.chance(0.1)) held.push_back(i);

    points[i].adjustment_left = std::max(0.0, known[i] + 0.0005 + dice.between(0, slack));
    points[i].adjustment_right = std::max(0.0, -known[i] + 0.0005 + dice.between(0, slack));
    double plain_offset = plain.measurements[i].offset;
    if (dice.chance(lost_causes) && std::abs(known[i]) > std::abs(plain_offset)) {
      double &adjustment = plain_offset > 0 ? points[i].adjustment_left : points[i].adjustment_right;
      adjustment = dice.between(0, std::abs(plain_offset));
      listed += known[i] > points[i].adjustment_left || -known[i] > points[i].adjustment_right;
    }
  }

  auto steered = checked_steer(points, limits, railway::fit(points, limits), max_shift, held);
  for (double shift : steered.shift) squares -= shift * shift;
  size_t left = steered.beyond_adjustment.size();
  return left < listed || (left == listed && squares >= 0);
}

void a_line_that_clears_all_is_found(Dice &dice) {
  CHECK(matches_a_known_line(any_drifted_viaduct(dice), 0, dice));
}

void lost_causes_stop_no_others(Dice &dice) {
  CHECK(matches_a_known_line(any_drifted_viaduct(dice), 0.3, dice));
}

// Each turns by 20 seconds to half a degree, so a small shift can move its joins a long way.
void slight_curves_are_steered(Dice &dice) {
  std::vector<Shape> shapes{{dice.between(1000, 3000), 0, 0}};
  for (int i = 0; i < 2; i++) {
    double transition = dice.between(100, 300), arc = dice.between(100, 400);
    double side = dice.side(), bend = side * dice.magnitude(-4, -2) / (transition + arc);
    add_curve(shapes, bend, transition, arc, transition, dice.between(500, 3000));
  }
  CHECK(matches_a_known_line(drifted_viaduct(shapes, high_speed, dice), 0, dice));
}

void a_long_line_at_its_limits_is_steered(Dice &dice) {
  auto shapes = line_at_limits(dice, 40, high_speed, 0.5);
  CHECK(matches_a_known_line(drifted_viaduct(shapes, high_speed, dice), 0, dice));
}

// It begins and ends in a curve, or just beyond one.
void a_survey_that_stops_anywhere_is_steered(Dice &dice) {
  auto shapes = random_line(dice, 2);
  size_t skipped = dice.bits() % 3;
  shapes = {shapes.begin() + skipped, shapes.end() - dice.bits() % 3};
  for (auto *end : {&shapes.front(), &shapes.back()}) {
    if (end->kind() != alignment_Kind_clothoid) end->length = dice.between(1, 200);
  }
  CHECK(matches_a_known_line(drifted_viaduct(shapes, high_speed, dice), 0, dice));
}

// The most supports that a move of a straight can spare, and then its least sum of squared shifts.
// A move is a shift in the middle and a tilt. The best is where two bounds meet, or the nearest one
// on a single bound, so this tries them all. It keeps 0.02 mm inside each.
std::pair<size_t, double> best_for_a_straight(const std::vector<railway::Point> &points,
                                              const railway::Alignment &plain, double max_shift) {
  struct Range {
    double along, low, high;
    bool is_wish;
  };
  std::vector<Range> ranges;
  double count = points.size(), middle = plain.elements[0].end_chainage / 2, spread = 0;
  for (size_t i = 0; i < points.size(); i++) {
    double along = plain.measurements[i].chainage - middle, offset = plain.measurements[i].offset;
    double low = offset - points[i].adjustment_left, high = offset + points[i].adjustment_right;
    ranges.push_back({along, low + 2e-5, high - 2e-5, low > 0 || high < 0});
    if (i == 0 || i + 1 == points.size()) ranges.push_back({along, 2e-5 - max_shift, max_shift - 2e-5, false});
    spread += along * along;
  }

  std::pair<size_t, double> best{0, 0};
  auto consider = [&](double shift, double tilt) {
    size_t spared = 0;
    for (auto [along, low, high, is_wish] : ranges) {
      bool is_met = low - 1e-12 <= shift + tilt * along && shift + tilt * along <= high + 1e-12;
      if (!is_met && !is_wish) return;
      spared += is_met && is_wish;
    }
    double squares = count * shift * shift + spread * tilt * tilt;
    if (spared > best.first || (spared == best.first && squares < best.second)) best = {spared, squares};
  };
  for (const auto &one : ranges) {
    for (double bound : {one.low, one.high}) {
      double force = bound / (1 / count + one.along * one.along / spread);
      consider(force / count, force * one.along / spread);
      for (const auto &other : ranges) {
        if (other.along <= one.along) continue;
        for (double other_bound : {other.low, other.high}) {
          double tilt = (other_bound - bound) / (other.along - one.along);
          consider(bound - tilt * one.along, tilt);
        }
      }
    }
  }
  return best;
}

// Runs of piers have drifted both ways, so they compete.
void a_straight_is_steered_as_well_as_can_be(Dice &dice) {
  auto points = survey({{3200, 0, 0}}, 32, [&, drift = 0.0](double) mutable {
    if (dice.chance(drift == 0 ? 0.08 : 0.4)) drift = drift != 0 ? 0 : dice.chance(0.5) ? 0.014 : -0.014;
    return 0.001 * dice.normal() + drift + (drift == 0 ? 0 : dice.between(-0.003, 0.004));
  });
  for (auto &point : points) point.adjustment_left = point.adjustment_right = 0.01;
  railway::Limits limits{3000, 100, 100, 0.1};
  auto plain = checked_fit(points, limits);
  CHECK(plain.elements.size() == 1);

  double max_shift = dice.between(0.002, 0.02), squares = 0;
  auto steered = checked_steer(points, limits, plain, max_shift);
  for (double shift : steered.shift) squares += shift * shift;
  auto [most, least] = best_for_a_straight(points, plain, max_shift);
  CHECK(steered.spared.size() >= most);
  CHECK(steered.spared.size() > most || squares <= 1.002 * least);
}

// The limits may hold the line far from its points, or be very loose. The points may be very few, or
// out of order, or end with a bad one.
std::pair<std::vector<railway::Point>, railway::Limits> awkward_survey(Dice &dice) {
  railway::Limits limits = high_speed;
  if (dice.chance(0.3)) limits = {dice.between(5000, 20000), dice.between(100, 700), 300, 0.02};
  if (dice.chance(0.2)) {
    limits = {3000, dice.magnitude(-4, 2), dice.magnitude(-4, 2), dice.magnitude(-2.5, -1)};
  }
  auto points = sample_of(random_line(dice, 1), dice.between(8, 33), true, dice).points;
  if (dice.chance(0.2)) points.resize(2 + dice.bits() % 8);
  if (dice.chance(0.3)) points.back().east += dice.between(-3, 3);
  if (dice.chance(0.3)) points.insert(points.begin() + 1, {points[0].north + 1, points[0].east + 1, 0, 0});
  return {points, limits};
}

// The adjustments and bounds are of any size.
void steering_keeps_the_rules_on_awkward_surveys(Dice &dice) {
  auto [points, limits] = awkward_survey(dice);
  double usual = dice.magnitude(-3, 0), free_share = dice.chance(0.5) ? 0 : dice.between(0.5, 1);
  auto adjustment = [&] { return dice.chance(0.05) ? 0 : usual * dice.between(0.5, 1.5); };
  std::vector<size_t> held;
  for (size_t i = 0; i < points.size(); i++) {
    bool is_free = dice.chance(free_share);
    points[i].adjustment_left = is_free ? INFINITY : adjustment();
    points[i].adjustment_right = is_free ? INFINITY : adjustment();
    if (dice.chance(0.003)) held.push_back(i);
  }

  double max_shift = dice.chance(0.2) ? dice.magnitude(-300, 308) : dice.magnitude(-4, 1);
  checked_steer(points, limits, checked_fit(points, limits), max_shift, held);
}

// There's just one support, and it's up to 2 mm short. Sliding the whole line over would do.
void a_lone_support_is_spared_on_awkward_surveys(Dice &dice) {
  auto [points, limits] = awkward_survey(dice);
  for (auto &point : points) point.adjustment_left = point.adjustment_right = INFINITY;
  size_t at = dice.bits() % points.size();
  double offset = std::abs(railway::fit(points, limits).measurements[at].offset);
  points[at].adjustment_left = points[at].adjustment_right = std::max(offset - 0.002, 0.0005);
  CHECK(checked_steer(points, limits, checked_fit(points, limits), 0.003).beyond_adjustment.empty());
}

void steering_keeps_the_rules_on_nonsense(Dice &dice) {
  auto [points, limits] = drunkards_walk(dice);
  railway::Alignment plain;
  try {
    plain = railway::fit(points, limits);
  } catch (const railway::Refused &) {
    return;
  }
  checked_steer(points, limits, plain, dice.magnitude(-3, 4));
}

void a_bad_hold_names_no_point(Dice &dice) {
  auto points = sample_of(random_line(dice, 1), 32, false, dice).points;
  for (size_t index : {points.size(), SIZE_MAX}) {
    try {
      railway::steer(points, high_speed, 0.02, {0, index});
      CHECK(!"it was refused");
    } catch (const railway::Refused &refused) {
      CHECK(refused.kind == alignment_Problem_bad_hold && !refused.point);
    }
  }
}

// It's 115 km long, and the search once spared two supports on one straight in place of five.
void a_clash_is_settled_where_it_is(Dice &dice) {
  auto [sample, limits, plain] = drifted_viaduct(random_line(dice, 25), high_speed, dice);
  CHECK(checked_steer(sample.points, limits, plain, 0.02).spared.size() >= 99);
}

// Steers the points in under a minute, which is the most that a crew is to wait.
railway::Steered timed_steer(const std::vector<railway::Point> &points, size_t least_listed) {
  auto plain = checked_fit(points, high_speed);
  CHECK(plain.beyond_adjustment.size() >= least_listed);
  auto start = std::chrono::steady_clock::now();
  auto steered = checked_steer(points, high_speed, plain, 0.02);
  CHECK(std::chrono::steady_clock::now() - start < std::chrono::minutes(1));
  return steered;
}

// With this seed it's 110 km long.
void a_long_viaduct_is_steered_in_time(Dice &dice) {
  auto viaduct = drifted_viaduct(random_line(dice, 25), high_speed, dice);
  CHECK(timed_steer(viaduct.sample.points, 200).spared.size() >= 175);
}

// With this seed it's 11 km long, and every fastener is a support.
void a_dense_survey_is_steered_in_time(Dice &dice) {
  CHECK(timed_steer(sample_of(random_line(dice, 2), 0.65, true, dice).points, 700).spared.size() >= 180);
}

}  // namespace

int main() {
  RUN(a_line_that_clears_all_is_found, 100);
  // These were once lost, when a step made up for its errors with lengths that were at their limits.
  for (int seed : {548, 855, 866}) RUN_SEED(a_line_that_clears_all_is_found, seed);
  RUN(lost_causes_stop_no_others, 40);
  RUN(slight_curves_are_steered, 20);
  for (int seed : {198, 989}) RUN_SEED(slight_curves_are_steered, seed);  // These once had none spared.
  RUN(a_long_line_at_its_limits_is_steered, 1);
  RUN(a_survey_that_stops_anywhere_is_steered, 40);
  RUN(a_straight_is_steered_as_well_as_can_be, 300);
  RUN(steering_keeps_the_rules_on_awkward_surveys, 100);
  RUN(a_lone_support_is_spared_on_awkward_surveys, 100);
  RUN(steering_keeps_the_rules_on_nonsense, 100);
  // Each of these once ran on past an end point.
  for (int seed : {642, 1561}) RUN_SEED(steering_keeps_the_rules_on_nonsense, seed);
  RUN(a_bad_hold_names_no_point, 1);
  RUN_SEED(a_clash_is_settled_where_it_is, 3);
  RUN_SEED(a_long_viaduct_is_steered_in_time, 0);
  RUN_SEED(a_dense_survey_is_steered_in_time, 2);
  return failures > 0;
}
