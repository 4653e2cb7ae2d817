// Draws random railways, and runs a test with each of many seeds.
//
// Many seeds are pinned to old bugs, so a change here mustn't alter what's drawn, or in what order.
#pragma once

#include <atomic>
#include <cstdio>
#include <numeric>
#include <random>
#include <thread>

#include "reference.hpp"

namespace {

// It uses no std distribution, since those differ from one standard library to another.
struct Dice {
  std::mt19937_64 bits;

  explicit Dice(int seed) : bits(seed) {}
  double between(double low, double high) { return low + (high - low) * (bits() >> 11) * 0x1p-53; }
  bool chance(double probability) { return between(0, 1) < probability; }
  double side() { return chance(0.5) ? 1 : -1; }
  // Ten to a power in this range.
  double magnitude(double low, double high) { return std::pow(10, between(low, high)); }
  double normal() {
    double size = std::sqrt(-2 * std::log(1 - between(0, 1)));
    return size * std::cos(between(0, 2 * M_PI));
  }
};

const railway::Limits high_speed{
    .min_radius = 3000, .min_transition_length = 100, .min_arc_or_straight_length = 100, .wander = 0.02};

// Adds an arc with a transition at each end, and then a straight.
inline void add_curve(std::vector<Shape> &shapes, double bend, double entry, double arc, double exit,
                      double straight) {
  shapes.insert(shapes.end(), {{entry, 0, bend}, {arc, bend, bend}, {exit, bend, 0}, {straight, 0, 0}});
}

// The chainage of each shape's start, and then of the line's end.
inline std::vector<double> starts_of(const std::vector<Shape> &shapes) {
  std::vector<double> starts{0};
  for (const auto &shape : shapes) starts.push_back(starts.back() + shape.length);
  return starts;
}

inline double length_of(const std::vector<Shape> &shapes) { return starts_of(shapes).back(); }

// Piers that have moved to the right. The track is out by `shift` at the chainage `middle`, and that
// falls away steadily to nothing over `reach` on each side.
struct Fault {
  double middle = 0, reach = 1, shift = 0;

  double offset_at(double at) const { return shift * std::max(0.0, 1 - std::abs(at - middle) / reach); }
};

// How many points to pass over at each end of a survey. README.md's margin is 100 m and four points.
inline size_t margin_for(double spacing, double meters = 100) {
  return std::max(4.0, std::ceil(meters / spacing));
}

// Straights and curves of high-speed proportions, some of them compound.
inline std::vector<Shape> random_line(Dice &dice, int curves) {
  std::vector<Shape> shapes;
  double curvature = 0;
  auto hold = [&](double shortest, double longest) {
    shapes.push_back({dice.between(shortest, longest), curvature, curvature});
  };
  auto ease_to = [&](double next) {
    shapes.push_back({dice.between(200, 650), curvature, next});
    curvature = next;
  };

  for (int i = 0; i < curves; i++) {
    hold(200, dice.chance(0.3) ? 400 : 5000);
    double side = dice.side();
    ease_to(side / dice.between(3500, 12000));
    hold(200, dice.chance(0.3) ? 400 : 3000);
    if (dice.chance(0.15)) {
      ease_to(curvature * dice.between(0.5, 0.75));
      hold(400, 1500);
    }
    ease_to(0);
  }
  hold(400, 2000);
  return shapes;
}

// Fasteners, slabs, hand measurements or piers.
inline double random_spacing(Dice &dice) { return std::vector{0.65, 5.0, 10.0, 32.7}[dice.bits() % 4]; }

// A survey, and how far each of its points really is from the design.
struct Sample {
  std::vector<railway::Point> points;
  std::vector<double> errors;
};

// Up to 3 mm of noise. Rough track also has long waves in it, and one point in 100 is far out.
inline Sample sample_of(const std::vector<Shape> &shapes, double spacing, bool is_rough, Dice &dice) {
  double noise = dice.between(0.0005, 0.003);
  std::vector<std::pair<double, double>> waves;
  for (int i = 1; is_rough && i <= 4; i++) waves.push_back({dice.between(60, 400 * i), dice.between(0, 7)});

  Sample sample;
  sample.points = survey(shapes, spacing, [&](double at) {
    double error = noise * dice.normal();
    for (auto [length, phase] : waves) error += 0.002 * std::sin(2 * M_PI * at / length + phase);
    if (is_rough && dice.chance(0.01)) error += dice.between(-0.3, 0.3);
    sample.errors.push_back(error);
    return error;
  });
  return sample;
}

// How close to its limits a line is drawn.
struct Proportions {
  double at_limit;                           // The chance that a radius or a length is exactly at its limit.
  double radius, transition, arc, straight;  // Otherwise it's up to this many times that.
  bool is_symmetric;                         // Whether a curve's two transitions are equally long.
  double reverses;                           // The chance that a curve turns the other way from the last.
};

// Curves in quick succession, of which the first turns to `side`. The limits don't bear on the straights
// at the ends, so the caller draws those.
inline std::vector<Shape> line_near_limits(Dice &dice, int curves, const railway::Limits &limits,
                                           const Proportions &proportions, double side, double first_straight,
                                           const std::function<double()> &last_straight) {
  auto near = [&](double limit, double most) {
    return dice.chance(proportions.at_limit) ? limit : limit * dice.between(1, most);
  };
  double transition = limits.min_transition_length, steady = limits.min_arc_or_straight_length;
  std::vector<Shape> shapes{{first_straight, 0, 0}};
  for (int i = 1; i <= curves; i++) {
    double bend = side / near(limits.min_radius, proportions.radius);
    double entry = near(transition, proportions.transition), arc = near(steady, proportions.arc);
    double exit = proportions.is_symmetric ? entry : near(transition, proportions.transition);
    double straight = i < curves ? near(steady, proportions.straight) : last_straight();
    add_curve(shapes, bend, entry, arc, exit, straight);
    if (dice.chance(proportions.reverses)) side = -side;
  }
  return shapes;
}

// Each radius and inner length is exactly at its limit with this probability.
inline std::vector<Shape> line_at_limits(Dice &dice, int curves, const railway::Limits &limits, double probability) {
  Proportions proportions{.at_limit = probability, .radius = 3, .transition = 3, .arc = 3, .straight = 3,
                          .is_symmetric = false, .reverses = 0.8};
  auto end_straight = [&] { return limits.min_arc_or_straight_length * dice.between(4, 10); };
  double side = dice.side(), first_straight = end_straight();
  return line_near_limits(dice, curves, limits, proportions, side, first_straight, end_straight);
}

// A survey that makes no sense, with limits to match.
inline std::pair<std::vector<railway::Point>, railway::Limits> drunkards_walk(Dice &dice) {
  double stride = dice.magnitude(-1, 2), swerve = dice.magnitude(-5, 0);
  double heading = dice.between(0, 7), turn = 0;
  std::vector<railway::Point> points(2 + dice.bits() % (dice.chance(0.5) ? 8 : 80), {0, 0, 0.01, 0.01});
  for (size_t i = 1; i < points.size(); i++) {
    if (dice.chance(0.25)) turn = 0.3 * swerve * dice.normal();
    heading += turn + (dice.chance(0.1) ? swerve * dice.normal() : 0);
    double step = stride * (dice.chance(0.1) ? dice.between(0, 20) : dice.between(0.5, 1.5));
    points[i].north = points[i - 1].north + step * std::cos(heading);
    points[i].east = points[i - 1].east + step * std::sin(heading);
  }

  auto limit = [&](double low, double high) {
    return dice.chance(0.05) ? dice.magnitude(-300, 0) : dice.magnitude(low, high);
  };
  return {points, {limit(1, 4), limit(-1, 3), limit(-1, 3), limit(-3, 0)}};
}

std::atomic<int> failures = 0;

// This many seeds from zero, and then any that are pinned.
inline std::vector<int> first_seeds(int count, const std::vector<int> &pinned = {}) {
  std::vector<int> seeds(count);
  std::iota(seeds.begin(), seeds.end(), 0);
  seeds.insert(seeds.end(), pinned.begin(), pinned.end());
  return seeds;
}

// The seeds are shared among four threads.
inline void run(const char *name, const std::function<void(Dice &)> &test, const std::vector<int> &seeds) {
  std::atomic<size_t> next = 0;
  auto work = [&] {
    for (size_t at; (at = next++) < seeds.size();) {
      try {
        Dice dice(seeds[at]);
        test(dice);
      } catch (const std::exception &error) {
        std::printf("%s failed with seed %d: %s\n", name, seeds[at], error.what());
        failures++;
      }
    }
  };
  std::jthread threads[4];
  for (auto &thread : threads) thread = std::jthread(work);
}

// Runs a trial that the library may miss now and then, and fails if it misses more than `most` times.
inline void count_misses(const char *name, bool (*is_missed)(Dice &), const std::vector<int> &seeds,
                         int most) {
  std::atomic<int> misses = 0;
  run(name, [&](Dice &dice) { misses += is_missed(dice); }, seeds);
  std::printf("%s: %d of %zu are missed, and %d may be\n", name, misses.load(), seeds.size(), most);
  failures += misses > most;
}

}  // namespace

#define RUN(test, count) run(#test, test, first_seeds(count))
#define RUN_SEED(test, seed) run(#test, test, {seed})
#define COUNT_MISSES(trial, seeds, most) count_misses(#trial, trial, seeds, most)
