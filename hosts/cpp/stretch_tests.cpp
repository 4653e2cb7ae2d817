// Tests that where a survey starts and stops doesn't change its corrections. It counts the misses
// among stretches that are cut from known lines. An argument gives the number of each sort.

#include "trials.hpp"

namespace {

struct Line {
  railway::Limits limits;
  std::vector<Shape> shapes;
  std::vector<double> starts;  // The chainage of each shape, and then of the line's end.
};

// Its limits are those of a real railway, and each radius is up to `widest` times the minimum.
Line line_to_cut(Dice &dice, int curves, double widest) {
  const railway::Limits codes[] = {high_speed,             {5000, 200, 200, 0.02}, {5500, 300, 200, 0.02},
                                   {5500, 450, 300, 0.02}, {5500, 500, 200, 0.02}, {7000, 200, 200, 0.02},
                                   {7000, 540, 280, 0.02}};
  auto limits = codes[dice.bits() % std::size(codes)];
  Proportions proportions{.at_limit = 0.2, .radius = widest, .transition = 1.6, .arc = 3, .straight = 2.5,
                          .is_symmetric = true, .reverses = 0.7};
  auto end_straight = [&] { return dice.between(600, 1500); };
  double first_straight = end_straight(), side = dice.side();
  auto shapes = line_near_limits(dice, curves, limits, proportions, side, first_straight, end_straight);
  return {limits, shapes, starts_of(shapes)};
}

// Whether an offset inside README.md's margin is over 25 mm out, in a survey between two chainages. It
// runs in either direction, and has up to 1 mm of noise beside the track's own fault.
bool is_missed(Dice &dice, const Line &line, double from, double to, Fault fault = {}) {
  double spacing = dice.chance(0.7) ? 32 : dice.between(5, 33), noise = dice.between(0, 0.001);
  std::vector<double> errors;
  auto whole = survey(line.shapes, spacing, [&](double at) {
    return errors.emplace_back(noise * dice.normal() + fault.offset_at(at));
  });
  Sample cut;
  for (size_t i = 0; i < whole.size(); i++) {
    if (i * spacing < from || i * spacing > to) continue;
    cut.points.push_back(whole[i]);
    cut.errors.push_back(errors[i]);
  }
  if (dice.chance(0.5)) {
    std::ranges::reverse(cut.points);
    std::ranges::reverse(cut.errors);
    for (double &error : cut.errors) error = -error;
  }

  auto alignment = checked_fit(cut.points, line.limits);
  size_t margin = margin_for(spacing);
  double worst = 0;
  for (size_t i = margin; i + margin < cut.points.size(); i++) {
    worst = std::max(worst, std::abs(alignment.measurements[i].offset - cut.errors[i]));
  }
  return worst > 0.025;
}

// It covers an arc or the straight between two curves, and reaches 100 to 700 m past each end of that.
bool a_short_survey_across_joins(Dice &dice) {
  auto line = line_to_cut(dice, 2, 2);
  size_t middle = dice.chance(0.7) ? 4 : 2;
  double from = line.starts[middle] - dice.between(100, 700);
  return is_missed(dice, line, from, line.starts[middle + 1] + dice.between(100, 700));
}

bool a_survey_that_ends_in_a_tight_arc(Dice &dice) {
  auto line = line_to_cut(dice, 2, 1.1);
  double to = line.starts[dice.chance(0.5) ? 2 : 6] + dice.between(0, 150);
  return is_missed(dice, line, dice.between(0, to - 400), to);
}

bool a_long_survey_that_ends_in_a_straight(Dice &dice) {
  auto line = line_to_cut(dice, 2, 2);
  double from = dice.between(0, line.starts[3]);
  return is_missed(dice, line, from, line.starts[8] + dice.between(0, 600));
}

bool a_stretch_from_anywhere(Dice &dice) {
  auto line = line_to_cut(dice, 3, 2);
  double from = dice.between(0, line.starts.back() - 400);
  return is_missed(dice, line, from, from + dice.between(400, 4000));
}

// The pier has moved by up to 60 mm, and is at least 200 m from each end.
bool a_tight_arc_and_a_shifted_pier(Dice &dice) {
  auto line = line_to_cut(dice, 2, 1.1);
  double to = line.starts[dice.chance(0.5) ? 2 : 6] + dice.between(0, 150), from = dice.between(0, to - 600);
  double pier = dice.between(from + 200, to - 200), shift = dice.between(-0.06, 0.06);
  return is_missed(dice, line, from, to, {.middle = pier, .reach = 32, .shift = shift});
}

// Piers have moved by up to 150 mm over 60 to 400 m, near an end of a stretch. The points often can't
// tell that from the design, so many of these are misses.
bool a_long_fault_near_an_end(Dice &dice) {
  auto line = line_to_cut(dice, 2, 2);
  double from = dice.between(0, line.starts.back() - 1000);
  double to = std::min(from + dice.between(1000, 3000), line.starts.back());
  double middle = to - dice.between(0, 500), reach = dice.between(30, 200), shift = dice.between(0.03, 0.15);
  return is_missed(dice, line, from, to, {middle, reach, shift});
}

}  // namespace

int main(int count, char **arguments) {
  int each = count > 1 ? std::stoi(arguments[1]) : 2000;
  COUNT_MISSES(a_short_survey_across_joins, first_seeds(each), each / 1000);
  COUNT_MISSES(a_survey_that_ends_in_a_tight_arc, first_seeds(each), each / 1000);
  COUNT_MISSES(a_long_survey_that_ends_in_a_straight, first_seeds(each), each / 1000);
  COUNT_MISSES(a_stretch_from_anywhere, first_seeds(each), each / 1000);
  COUNT_MISSES(a_tight_arc_and_a_shifted_pier, first_seeds(each / 2), each / 1000);

  // A search that's keener to find elements near an end mustn't hide more faults there.
  COUNT_MISSES(a_long_fault_near_an_end, first_seeds(1000), 401);
  return failures > 0;
}
