// Builds surveys of known lines, and checks the library's answers against the rules in NOTES.md.
// Its geometry is plain Simpson's rule in long doubles, and shares nothing with the library's.
#pragma once

#include <algorithm>
#include <cmath>
#include <complex>
#include <functional>
#include <iterator>
#include <set>
#include <utility>

#include "railway.hpp"

namespace {

#define CHECK(condition) ((condition) ? void() : throw std::logic_error(#condition))

// North is the real part and east the imaginary one, so multiplying by i turns right.
using Place = std::complex<long double>;

struct Shape {
  double length, from_curvature, to_curvature;

  alignment_Kind kind() const {
    if (from_curvature != to_curvature) return alignment_Kind_clothoid;
    return from_curvature == 0 ? alignment_Kind_straight : alignment_Kind_arc;
  }
};

// Walks along one shape, in either direction.
struct Walker {
  Shape shape;
  Place place;
  long double start_heading, distance = 0;

  long double heading(long double at) const {
    long double change = (shape.to_curvature - shape.from_curvature) * at / shape.length;
    return start_heading + (shape.from_curvature + change / 2) * at;
  }

  Place ahead(long double at) const { return std::polar(1.0, double(heading(at))); }
  Place beside(long double offset) const { return place + ahead(distance) * Place(0, offset); }

  void go_to(long double target) {
    double peak = std::max(std::abs(shape.from_curvature), std::abs(shape.to_curvature));

    // One step is exact on a straight, where millions would add up their roundings.
    int steps = peak == 0 ? 1 : 1 + int(std::abs(target - distance) * (0.5 + 1000 * peak));
    long double step = (target - distance) / steps;
    for (int i = 0; i < steps; i++, distance += step) {
      place += (ahead(distance) + 4.0L * ahead(distance + step / 2) + ahead(distance + step)) * (step / 6);
    }
  }
};

// Points at even steps along the shapes, each moved right by its chainage's error. Each support can
// move 10 mm to the left and 6 mm to the right.
inline std::vector<railway::Point> survey(const std::vector<Shape> &shapes, double spacing,
                                          const std::function<double(double)> &error) {
  std::vector<railway::Point> points;
  Walker walker{shapes[0], {3512000, 39486000}, -2.5};
  double start = 0;
  for (const Shape &shape : shapes) {
    walker = {shape, walker.place, walker.heading(walker.distance)};
    for (double at; (at = points.size() * spacing) <= start + shape.length;) {
      walker.go_to(at - start);
      Place place = walker.beside(error(at));
      points.push_back({double(place.real()), double(place.imag()), 0.010, 0.006});
    }
    walker.go_to(shape.length);
    start += shape.length;
  }
  return points;
}

inline Place place_of(const alignment_Pose &pose) { return {pose.position.north, pose.position.east}; }

// It goes by the element's start, length and curvatures alone.
inline Walker walker_of(const railway::Element &element) {
  Shape shape{element.end_chainage - element.start_chainage, element.start.curvature, element.end.curvature};
  return {shape, place_of(element.start), element.start.heading};
}

inline void check_elements(const std::vector<railway::Element> &elements, const railway::Limits &limits) {
  CHECK(!elements.empty() && elements[0].start_chainage == 0);
  for (size_t i = 0; i < elements.size(); i++) {
    const auto &element = elements[i];
    Walker walker = walker_of(element);
    bool is_clothoid = element.kind == alignment_Kind_clothoid;
    CHECK(element.kind == walker.shape.kind());
    CHECK(1 / std::abs(element.start.curvature) >= limits.min_radius);
    CHECK(1 / std::abs(element.end.curvature) >= limits.min_radius);

    walker.go_to(walker.shape.length);
    CHECK(std::abs(walker.place - place_of(element.end)) < 1e-6);
    CHECK(std::abs(walker.heading(walker.distance) - element.end.heading) < 1e-9);
    if (i + 1 == elements.size()) break;

    const auto &next = elements[i + 1];
    CHECK(place_of(next.start) == place_of(element.end) && next.start.heading == element.end.heading);
    CHECK(next.start.curvature == element.end.curvature && next.start_chainage == element.end_chainage);
    CHECK(is_clothoid != (next.kind == alignment_Kind_clothoid));
    double shortest = is_clothoid ? limits.min_transition_length : limits.min_arc_or_straight_length;
    CHECK(i == 0 || walker.shape.length > shortest - 1e-6);
  }
}

// No element lies wholly outside the survey, and the line doesn't run on far past it.
inline void check_ends(const railway::Alignment &alignment) {
  auto [first, last] = std::ranges::minmax(alignment.measurements, {}, &railway::Measurement::chainage);
  CHECK(first.chainage <= alignment.elements.front().end_chainage);
  CHECK(last.chainage >= alignment.elements.back().start_chainage);
  CHECK(alignment.elements.back().end_chainage - last.chainage < 1000.001);
}

inline std::vector<size_t> doubtful_of(const railway::Alignment &alignment, const railway::Limits &limits) {
  std::set<size_t> found;
  for (size_t i = 1; i + 1 < alignment.elements.size(); i++) {
    const auto &element = alignment.elements[i];
    bool is_clothoid = element.kind == alignment_Kind_clothoid;
    double limit = is_clothoid ? limits.min_transition_length : limits.min_arc_or_straight_length;
    if (element.end_chainage - element.start_chainage < 1.01 * limit) found.insert(i);
  }

  const auto &points = alignment.measurements;
  double wander = std::clamp(limits.wander, 1e-4, 1e7);
  for (double side : {-1, 1}) {
    std::vector<railway::Measurement> run;
    for (size_t i = 0; i <= points.size(); i++) {
      if (i < points.size() && side * points[i].offset > wander) {
        run.push_back(points[i]);
      } else if (!run.empty()) {
        std::ranges::sort(run, {}, &railway::Measurement::chainage);
        bool is_long = run.back().chainage - run.front().chainage >= 100;
        for (const auto &point : std::exchange(run, {})) {
          if (is_long) found.insert(point.element);
        }
      }
    }
  }
  return {found.begin(), found.end()};
}

// The end point that's too far out, if there's one, going by all of these points.
inline std::optional<size_t> end_too_far_out(std::vector<railway::Point> points) {
  if (points.size() < 5) return {};
  for (size_t end : {size_t(0), points.size() - 1}) {
    auto step = [&](size_t i) {
      return std::abs(Place(points[i].north, points[i].east) - Place(points[i + 1].north, points[i + 1].east));
    };
    if (step(0) > 50 && step(0) > 3 * std::max({step(1), step(2), step(3)})) return end;
    std::ranges::reverse(points);
  }
  return {};
}

// The same for a survey. If its own ends pass, the left-out points at each end are cut off.
inline std::optional<size_t> lone_end_of(std::vector<railway::Point> points) {
  if (auto end = end_too_far_out(points)) return end;
  while (!points.empty() && points.back().left_out) points.pop_back();
  size_t cut = 0;
  while (cut < points.size() && points[cut].left_out) cut++;
  if (auto end = end_too_far_out({points.begin() + cut, points.end()})) return cut + *end;
  return {};
}

// Fits valid input, and checks that it's refused as lone_end just when it should be.
inline railway::Alignment fit_checking_ends(const std::vector<railway::Point> &points,
                                            const railway::Limits &limits) {
  auto lone_end = lone_end_of(points);
  try {
    auto alignment = railway::fit(points, limits);
    CHECK(!lone_end);
    return alignment;
  } catch (const railway::Refused &refused) {
    CHECK(lone_end == (refused.kind == alignment_Problem_lone_end ? refused.point : std::nullopt));
    throw;
  }
}

// Checks all that has to hold of any line, plain or steered.
inline void check_line(const railway::Alignment &alignment, const std::vector<railway::Point> &points,
                       const railway::Limits &limits) {
  const auto &elements = alignment.elements;
  check_elements(elements, limits);

  std::vector<Walker> walkers;
  for (const auto &element : elements) walkers.push_back(walker_of(element));
  std::vector<size_t> beyond;
  CHECK(alignment.measurements.size() == points.size());
  for (size_t i = 0; i < points.size(); i++) {
    const auto &[owner, chainage, offset, correction] = alignment.measurements[i];
    for (size_t k = 0; k < elements.size(); k++) {
      bool is_at_end = k + 1 == elements.size() && chainage == elements[k].end_chainage;
      bool is_inside = elements[k].start_chainage <= chainage && chainage < elements[k].end_chainage;
      CHECK((is_inside || is_at_end) == (k == size_t(owner)));
    }

    // The point, as seen from its place on the line: ahead is real and right is imaginary.
    Walker &walker = walkers.at(owner);
    walker.go_to(chainage - elements[owner].start_chainage);
    Place seen = (Place(points[i].north, points[i].east) - walker.place) / walker.ahead(walker.distance);
    CHECK(std::abs(seen.real()) < 0.00101);
    CHECK(std::abs(seen.imag() - offset) < 1e-6 && correction == -offset);
    if (offset > points[i].adjustment_left || -offset > points[i].adjustment_right) beyond.push_back(i);
  }

  CHECK(alignment.beyond_adjustment == beyond);
  check_ends(alignment);
}

// Fits the points, and checks all that has to hold of any answer.
inline railway::Alignment checked_fit(const std::vector<railway::Point> &points,
                                      const railway::Limits &limits) {
  auto alignment = fit_checking_ends(points, limits);
  check_line(alignment, points, limits);
  CHECK(alignment.doubtful == doubtful_of(alignment, limits));
  return alignment;
}

// Whether the line begins within 1 mm of abreast of a point, and whether it ends so.
inline std::pair<bool, bool> ends_are_abreast(const railway::Alignment &alignment) {
  auto [first, last] = std::ranges::minmax(alignment.measurements, {}, &railway::Measurement::chainage);
  return {first.chainage <= 0.001, alignment.elements.back().end_chainage - last.chainage <= 0.001};
}

// Steers the points whose plain fit this is, and checks all that has to hold of any answer.
inline railway::Steered checked_steer(const std::vector<railway::Point> &points,
                                      const railway::Limits &limits, const railway::Alignment &plain,
                                      double max_shift, const std::vector<size_t> &held = {}) {
  auto steered = railway::steer(points, limits, max_shift, held);
  check_line(steered, points, limits);
  CHECK(ends_are_abreast(steered).first || !ends_are_abreast(plain).first);
  CHECK(ends_are_abreast(steered).second || !ends_are_abreast(plain).second);
  CHECK(steered.doubtful == plain.doubtful);

  const auto &before = plain.beyond_adjustment, &after = steered.beyond_adjustment;
  std::vector<size_t> spared;
  std::ranges::set_difference(before, after, std::back_inserter(spared));
  CHECK(std::ranges::includes(before, after) && steered.spared == spared);

  CHECK(steered.elements.size() == plain.elements.size());
  for (size_t i = 0; i < plain.elements.size(); i++) {
    const auto &now = steered.elements[i], &was = plain.elements[i];
    CHECK(now.kind == was.kind);
    CHECK(now.kind != alignment_Kind_arc || (now.start.curvature > 0) == (was.start.curvature > 0));
    CHECK(!spared.empty() || (now.end_chainage == was.end_chainage && place_of(now.end) == place_of(was.end)));
  }

  CHECK(steered.shift.size() == points.size());
  for (size_t i = 0; i < points.size(); i++) {
    CHECK(steered.shift[i] == plain.measurements[i].offset - steered.measurements[i].offset);
    CHECK(std::abs(steered.shift[i]) <= (spared.empty() ? 0 : max_shift));
  }
  for (size_t i : held) CHECK(std::abs(steered.shift[i]) <= 0.001);
  return steered;
}

}  // namespace
