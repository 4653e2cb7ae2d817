// Tests the library from C++, on random railways and at full size.

#include "trials.hpp"

namespace {

void check_offsets(const railway::Alignment &alignment, const Sample &sample, double tolerance) {
  for (size_t i = 0; i < sample.errors.size(); i++) {
    CHECK(std::abs(alignment.measurements[i].offset - sample.errors[i]) < tolerance);
  }
}

void check_kinds(const railway::Alignment &alignment, const std::vector<Shape> &shapes) {
  CHECK(alignment.elements.size() == shapes.size());
  for (size_t i = 0; i < shapes.size(); i++) CHECK(alignment.elements[i].kind == shapes[i].kind());
}

void check_recovery(Dice &dice, int curves, double spacing, bool is_rough, const railway::Limits &limits) {
  auto shapes = random_line(dice, curves);
  auto sample = sample_of(shapes, spacing, is_rough, dice);
  auto alignment = checked_fit(sample.points, limits);
  check_kinds(alignment, shapes);

  // The waves add up to 8 mm, and a fit can't help following part of the longer ones.
  check_offsets(alignment, sample, is_rough ? 0.012 : 0.005);
}

void smooth_track(Dice &dice) { check_recovery(dice, 2, random_spacing(dice), false, high_speed); }

void rough_track(Dice &dice) { check_recovery(dice, 2, random_spacing(dice), true, high_speed); }

void any_limits_that_the_line_keeps(Dice &dice) {
  railway::Limits limits = high_speed;
  limits.min_transition_length = dice.between(1, 200);
  limits.min_arc_or_straight_length = dice.between(1, 200);
  check_recovery(dice, 2, random_spacing(dice), false, limits);
}

// However loose the other limits are, and whatever the wander, the line stays near its points.
void limits_of_any_magnitude(Dice &dice) {
  auto scaled = [&](double usual, double lowest, double highest) {
    double share = dice.chance(0.5) ? 1 : 0.05;
    return dice.chance(0.3) ? usual : usual * std::pow(10, share * dice.between(lowest, highest));
  };
  railway::Limits limits{scaled(3000, -300, 0), scaled(100, -300, 0), scaled(100, -300, 0),
                         scaled(0.02, -300, 300)};
  auto points = survey(random_line(dice, 1), 32.7, [&](double) { return 0.001 * dice.normal(); });
  for (const auto &measured : checked_fit(points, limits).measurements) {
    CHECK(std::abs(measured.offset) < 0.005 + 4 * limits.wander);
  }
}

// Such limits make a sketch's staircases steep.
void a_limit_far_below_the_transitions(Dice &dice) {
  railway::Limits limits = high_speed;
  limits.min_transition_length = dice.between(1, 20);
  limits.min_arc_or_straight_length = dice.between(120, 200);
  check_recovery(dice, 2, 10, false, limits);
}

// A depot's approach, with a tenth of the radius and a quarter of the lengths.
void tight_curves(Dice &dice) {
  auto shapes = random_line(dice, 2);
  for (auto &shape : shapes) shape = {shape.length / 4, shape.from_curvature * 10, shape.to_curvature * 10};
  auto sample = sample_of(shapes, dice.between(1, 10), false, dice);
  auto alignment = checked_fit(sample.points, {300, 30, 30, 0.02});
  check_kinds(alignment, shapes);
  check_offsets(alignment, sample, 0.005);
}

void check_line_at_limits(Dice &dice, int curves, double probability) {
  const railway::Limits codes[] = {
      {300, 30, 30, 0.02}, high_speed, {5500, 300, 200, 0.02}, {7000, 540, 280, 0.02}};
  auto limits = codes[dice.bits() % 4];
  auto shapes = line_at_limits(dice, curves, limits, probability);

  // The shortest element gets at least three points.
  double spacing = dice.between(2, std::min(32.7, limits.min_arc_or_straight_length / 3));
  auto sample = sample_of(shapes, spacing, false, dice);
  auto alignment = checked_fit(sample.points, limits);
  check_kinds(alignment, shapes);
  check_offsets(alignment, sample, 0.005);
}

void two_curves_at_every_limit(Dice &dice) { check_line_at_limits(dice, 2, 1); }

void many_curves_at_most_limits(Dice &dice) { check_line_at_limits(dice, 6, 0.7); }

// It turns by 10 seconds to half a degree. The slightest may be taken for wander, as README.md says.
void a_slight_curve_between_straights(Dice &dice) {
  double shortest = std::vector{0.001, 10.0, 100.0, 300.0}[dice.bits() % 4];
  double transition = std::max(shortest, 20.0) * dice.between(1, 1.5);
  double arc = std::max(shortest, 20.0) * dice.between(1, 1.5);
  double side = dice.side(), bend = side * dice.magnitude(-4.3, -2) / (transition + arc);
  std::vector<Shape> shapes{{dice.between(500, 8000), 0, 0}};
  add_curve(shapes, bend, transition, arc, transition, dice.between(500, 8000));
  auto sample = sample_of(shapes, dice.chance(0.5) ? 32.7 : 5, false, dice);
  railway::Limits limits{3000, shortest, shortest, 0.02};
  check_offsets(checked_fit(sample.points, limits), sample, 4 * limits.wander);
}

// It turns by 4 to 30 minutes of arc, and there's a full-size curve before it, after it or both.
void a_slight_curve_among_others(Dice &dice) {
  std::vector<Shape> shapes{{dice.between(1000, 3000), 0, 0}};
  auto add_either_way = [&](double transition, double arc, double radius) {
    double bend = dice.side() / radius;
    add_curve(shapes, bend, transition, arc, transition, dice.between(400, 2500));
  };
  auto add_full_curve = [&] {
    double transition = dice.between(200, 650), arc = dice.between(300, 2000);
    add_either_way(transition, arc, dice.between(3500, 12000));
  };

  int order = dice.bits() % 3;
  if (order != 0) add_full_curve();
  double transition = dice.between(20, 30), arc = dice.between(20, 30);
  add_either_way(transition, arc, (transition + arc) / dice.magnitude(-2.9, -2.1));
  if (order != 1) add_full_curve();

  auto sample = sample_of(shapes, dice.chance(0.5) ? 10 : 5, false, dice);
  auto alignment = checked_fit(sample.points, {3000, 20, 20, 0.02});
  check_kinds(alignment, shapes);
  check_offsets(alignment, sample, 0.005);
}

// A third of the points are missing, and so is a stretch of 150 m.
void a_patchy_survey(Dice &dice) {
  auto shapes = random_line(dice, 2);
  Sample whole = sample_of(shapes, 5, false, dice), patchy;
  size_t gap = 100 + dice.bits() % (whole.points.size() - 230);
  for (size_t i = 0; i < whole.points.size(); i++) {
    if ((gap <= i && i < gap + 30) || dice.chance(0.33)) continue;
    patchy.points.push_back(whole.points[i]);
    patchy.errors.push_back(whole.errors[i]);
  }
  auto alignment = checked_fit(patchy.points, high_speed);
  check_kinds(alignment, shapes);
  check_offsets(alignment, patchy, 0.005);
}

// No point comes after one that's 10 m or more ahead of it. The survey is from 30 m to 1 km long.
void points_a_little_out_of_order(Dice &dice) {
  double bend = dice.chance(0.5) ? 0 : 1 / dice.between(3500, 12000), spacing = dice.between(0.5, 5);
  auto points = survey({{30 * std::pow(33, dice.between(0, 1)), bend, bend}}, spacing,
                       [&](double) { return 0.001 * dice.normal(); });
  std::vector<std::pair<double, size_t>> order;
  for (size_t i = 0; i < points.size(); i++) order.push_back({i * spacing + dice.between(0, 9.9), i});
  std::ranges::sort(order);
  std::vector<railway::Point> shuffled;
  for (auto [_, i] : order) shuffled.push_back(points[i]);

  auto alignment = checked_fit(shuffled, high_speed);
  for (size_t i = 0; i < order.size(); i++) {
    CHECK(std::abs(alignment.measurements[i].chainage - order[i].second * spacing) < 0.002);
    CHECK(std::abs(alignment.measurements[i].offset) < high_speed.wander + 0.005);
  }
}

// It begins a little before a join and ends a little after one, so its outer elements may be missed.
// That mustn't spoil the stretch that's 40 m and four points from each end, as README.md promises.
void a_survey_that_stops_near_joins(Dice &dice) {
  auto shapes = random_line(dice, 2);
  double spacing = random_spacing(dice);
  Sample whole = sample_of(shapes, spacing, false, dice);
  auto starts = starts_of(shapes);

  double first_join = starts[1 + dice.bits() % 3];
  size_t from = std::max(0.0, first_join - dice.between(0, 250)) / spacing;
  double last_join = starts[shapes.size() - 1 - dice.bits() % 3];
  size_t to = (last_join + dice.between(0, 250)) / spacing;
  auto alignment = checked_fit({whole.points.begin() + from, whole.points.begin() + to}, high_speed);

  // A missed element may move the line by the wander, beyond the usual 5 mm.
  size_t margin = margin_for(spacing, 40);
  for (size_t i = from + margin; i < to - margin; i++) {
    CHECK(std::abs(alignment.measurements[i - from].offset - whole.errors[i]) < high_speed.wander + 0.005);
  }
}

// One of the four outermost points is up to 3 m out, or else the very first or last is out by 10 to a
// power in this range, in any direction. The end straights are short, so they're easy to swing.
void check_bad_point_near_an_end(Dice &dice, double least_power, double most_power) {
  auto shapes = random_line(dice, 1);
  for (auto *end : {&shapes.front(), &shapes.back()}) end->length = dice.between(100, 500);
  auto sample = sample_of(shapes, dice.chance(0.5) ? 32.7 : 10, false, dice);
  auto &points = sample.points;
  size_t inside = dice.chance(0.7) ? 0 : dice.bits() % 4;
  size_t bad = dice.chance(0.5) ? inside : points.size() - 1 - inside;
  double size = inside == 0 ? dice.magnitude(least_power, most_power) : dice.between(0.1, 3);
  double heading = dice.between(0, 2 * M_PI);
  points[bad].north += size * std::cos(heading);
  points[bad].east += size * std::sin(heading);

  try {
    auto alignment = checked_fit(points, high_speed);
    for (size_t i = 4; i < points.size() - 4; i++) {
      CHECK(std::abs(alignment.measurements[i].offset - sample.errors[i]) < high_speed.wander + 0.005);
    }
  } catch (const railway::Refused &refused) {
    if (refused.kind == alignment_Problem_lone_end) return CHECK(refused.point == bad);

    // It takes an error of about the points' spacing to turn the line back.
    CHECK(refused.kind == alignment_Problem_doubles_back && size > 9);
  }
}

void a_bad_point_near_an_end(Dice &dice) { check_bad_point_near_an_end(dice, -1, 2); }

void a_mistyped_end_point(Dice &dice) { check_bad_point_near_an_end(dice, 1.5, 6); }

// The points have 1 mm of noise beside the fault.
std::vector<railway::Point> faulty_survey(const std::vector<Shape> &shapes, double spacing, Fault fault,
                                          Dice &dice) {
  return survey(shapes, spacing, [&](double at) { return 0.001 * dice.normal() + fault.offset_at(at); });
}

// A pier has moved 60 mm sideways, and taken the two spans on it along.
void a_shifted_pier_is_listed(Dice &dice) {
  auto shapes = random_line(dice, 2);
  size_t pier = size_t(dice.between(300, length_of(shapes) - 300));
  auto points = faulty_survey(shapes, 1, {.middle = double(pier), .reach = 32.7, .shift = 0.06}, dice);

  auto alignment = checked_fit(points, high_speed);
  check_kinds(alignment, shapes);
  CHECK(std::abs(alignment.measurements[pier].correction + 0.06) < 0.005);
  const auto &listed = alignment.beyond_adjustment;
  CHECK(listed.size() >= 45 && listed.front() >= pier - 33 && listed.back() <= pier + 33);
}

// Piers have moved by up to 150 mm over 60 to 400 m, and the limits may leave room for curves there.
// Some such faults do pass for curves, so this returns whether it did.
bool a_long_fault(Dice &dice) {
  auto shapes = random_line(dice, 1);
  double shortest = dice.between(20, 200);
  Fault fault{.middle = dice.between(300, length_of(shapes) - 300),
              .reach = dice.between(30, 200),
              .shift = dice.between(0.03, 0.15)};
  auto points = faulty_survey(shapes, 10, fault, dice);
  return checked_fit(points, {3000, shortest, shortest, 0.02}).elements.size() > shapes.size();
}

// A shifted pier can pass for the start of a curve, which mustn't spoil more than README.md's margin.
void a_shifted_pier_near_an_end(Dice &dice) {
  auto shapes = random_line(dice, 1);
  double spacing = random_spacing(dice), shift = dice.between(0.03, 0.15);
  double pier = dice.chance(0.5) ? dice.between(0, 100) : length_of(shapes) - dice.between(0, 100);
  Fault fault{.middle = pier, .reach = 32.7, .shift = shift};
  auto points = faulty_survey(shapes, spacing, fault, dice);

  auto alignment = checked_fit(points, high_speed);
  size_t margin = margin_for(spacing);
  for (size_t i = margin; i < points.size() - margin; i++) {
    double error = alignment.measurements[i].offset - fault.offset_at(i * spacing);
    CHECK(std::abs(error) < high_speed.wander + 0.005);
  }
}

// The fit can't follow the points here, but it has to keep the rules.
void check_broken_limits(Dice &dice, int curves) {
  railway::Limits limits = high_speed;
  limits.min_radius = dice.between(5000, dice.chance(0.3) ? 50000 : 9000);
  limits.min_transition_length = dice.between(100, 700);
  limits.min_arc_or_straight_length = dice.between(100, 500);
  auto shapes = random_line(dice, curves);
  checked_fit(sample_of(shapes, dice.between(5, 33), true, dice).points, limits);
}

void limits_that_the_line_breaks(Dice &dice) { check_broken_limits(dice, 2); }

void limits_that_a_long_line_breaks(Dice &dice) { check_broken_limits(dice, 6); }

// It may be refused, but any answer has to keep the rules.
void nonsense(Dice &dice) {
  auto [points, limits] = drunkards_walk(dice);
  try {
    checked_fit(points, limits);
  } catch (const railway::Refused &refused) {
    if (lone_end_of(points)) return;  // checked_fit has checked that refusal.
    CHECK(refused.kind == alignment_Problem_doubles_back || refused.kind == alignment_Problem_no_fit);
  }
}

// Each of these once left the fit stuck on a staircase, or sent it far from the points.
void lines_that_were_once_hard(Dice &dice) {
  auto curve = [](double before, double in, double arc, double radius, double out, double after) {
    std::vector<Shape> shapes{{before, 0, 0}};
    add_curve(shapes, 1 / radius, in, arc, out, after);
    return shapes;
  };
  railway::Limits limits = high_speed;
  limits.min_transition_length = limits.min_arc_or_straight_length = 200;
  for (const auto &shapes : {curve(351.8, 566.9, 2959.2, 10764, 589.0, 1598.1),
                             curve(358.5, 591.9, 262.9, -3934, 489.3, 3039.4),
                             curve(2165.3, 391.2, 247.4, 3623, 518.0, 3769.7)}) {
    check_kinds(checked_fit(sample_of(shapes, 10, true, dice).points, limits), shapes);
  }
}

// About 160 km, which is as long as the longest viaduct, with a point at every fastener.
void the_longest_viaduct(Dice &dice) { check_recovery(dice, 40, 0.65, true, high_speed); }

void several_threads_at_once(Dice &dice) {
  auto points = sample_of(random_line(dice, 2), 10, true, dice).points;
  auto alone = checked_fit(points, high_speed);
  std::vector<railway::Alignment> results(4);
  {
    std::vector<std::jthread> threads;
    for (auto &result : results) threads.emplace_back([&] { result = railway::fit(points, high_speed); });
  }
  for (const auto &result : results) {
    for (size_t i = 0; i < points.size(); i++) {
      CHECK(result.measurements.at(i).offset == alone.measurements[i].offset);
    }
  }
}

void a_refusal_names_its_point(Dice &dice) {
  auto points = sample_of(random_line(dice, 1), 32.7, false, dice).points;
  std::swap(points[20], points[21]);
  try {
    railway::fit(points, high_speed);
  } catch (const railway::Refused &refused) {
    CHECK(refused.kind == alignment_Problem_doubles_back && refused.point == 20u);
    return;
  }
  CHECK(!"it was refused");
}

// A caller from before there was a mark may fill in a point's four numbers one at a time.
void a_point_is_in_the_fit_unless_it_is_marked(Dice &) {
  constexpr railway::Point filled = [] {
    railway::Point point;
    point.north = point.east = point.adjustment_left = point.adjustment_right = 0;
    return point;
  }();
  static_assert(!filled.left_out && !railway::Point{0, 0, 0.01, 0.01}.left_out);
}

}  // namespace

int main() {
  RUN(smooth_track, 30);
  RUN(rough_track, 30);
  RUN(any_limits_that_the_line_keeps, 30);
  RUN(limits_of_any_magnitude, 100);
  RUN(a_limit_far_below_the_transitions, 20);
  RUN(tight_curves, 20);
  RUN_SEED(tight_curves, 82);  // A part of this line once ran away in a loop.
  RUN(two_curves_at_every_limit, 100);
  RUN(many_curves_at_most_limits, 60);
  RUN_SEED(many_curves_at_most_limits, 244);  // This once lost an element at the edge of a part.
  // These have elements of 30 m, and points just under 10 m apart.
  for (int seed : {1027, 1633, 1891}) RUN_SEED(many_curves_at_most_limits, seed);
  RUN(a_slight_curve_between_straights, 100);
  RUN(a_slight_curve_among_others, 100);
  RUN_SEED(a_slight_curve_among_others, 1580);  // The sketch draws this one in two steps.
  RUN(a_patchy_survey, 20);
  RUN(points_a_little_out_of_order, 300);
  RUN(a_survey_that_stops_near_joins, 40);
  RUN(a_bad_point_near_an_end, 300);
  RUN(a_mistyped_end_point, 100);
  RUN(a_shifted_pier_is_listed, 20);
  // A search that's keener to find slight curves mustn't hide more faults. Pruning would take the
  // pinned ones for slight curves, if it went by the look of a lone bend.
  COUNT_MISSES(a_long_fault, first_seeds(300, {802, 1059, 1062, 1689}), 55);
  RUN(a_shifted_pier_near_an_end, 40);
  RUN(limits_that_the_line_breaks, 30);
  // Each of these once ran on for 20 to 700 km past its survey.
  for (int seed : {11, 50, 385, 846, 1238}) RUN_SEED(limits_that_the_line_breaks, seed);
  RUN_SEED(limits_that_the_line_breaks, 906);  // This needs its last element cut back.
  RUN_SEED(limits_that_the_line_breaks, 332);  // This needs its curves opened out in stages.
  RUN_SEED(limits_that_a_long_line_breaks, 52);  // This sheds elements over more than eight fits.
  for (int seed : {129, 540}) RUN_SEED(limits_that_a_long_line_breaks, seed);  // These were once refused.
  RUN(nonsense, 300);
  RUN(lines_that_were_once_hard, 5);
  RUN(the_longest_viaduct, 1);
  RUN(several_threads_at_once, 1);
  RUN(a_refusal_names_its_point, 1);
  RUN(a_point_is_in_the_fit_unless_it_is_marked, 1);
  return failures > 0;
}
