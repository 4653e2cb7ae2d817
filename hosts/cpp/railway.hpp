// The library for C++: results are vectors, and failures are exceptions.
// The generated alignment.h describes each field.
#pragma once

#include <cstddef>
#include <optional>
#include <stdexcept>
#include <string>
#include <vector>

#include "alignment.h"

// The generated types are hidden from other shared objects, so those that hold them have to be too.
#pragma GCC visibility push(hidden)
namespace railway {

// It's alignment_Point, but with `left_out` off unless it's set, however the point is made.
struct Point {
  double north, east, adjustment_left, adjustment_right;
  bool left_out = false;
};

using Limits = alignment_Limits;
using Element = alignment_Element;
using Measurement = alignment_Measurement;

struct Alignment {
  std::vector<Element> elements;
  std::vector<Measurement> measurements;
  std::vector<size_t> beyond_adjustment;
  std::vector<size_t> doubtful;
};

// It's all of the steered line, but for `doubtful`, which is the plain fit's.
struct Steered : Alignment {
  std::vector<double> shift;
  std::vector<size_t> spared;
};

// The survey, the limits or the held points were refused.
struct Refused : std::runtime_error {
  Refused(int kind, const char *why, std::optional<size_t> point = {})
      : std::runtime_error(point ? "point " + std::to_string(*point) + " " + why : why),
        kind(kind),
        point(point) {}

  int kind;                     // One of the alignment_Problem_ constants.
  std::optional<size_t> point;  // The index of the point at fault, if there's one.
};

namespace detail {

inline Refused refusal(const alignment_Problem &problem) {
  switch (problem.kind) {
    case alignment_Problem_bad_limits:
      return {problem.kind, "each limit has to be finite and above zero"};
    case alignment_Problem_too_few_points:
      return {problem.kind, "it takes two different points to make a line"};
    case alignment_Problem_bad_coordinate:
      return {problem.kind, "has a coordinate that isn't finite", problem.bad_coordinate};
    case alignment_Problem_bad_adjustment:
      return {problem.kind, "has an adjustment that isn't zero or more", problem.bad_adjustment};
    case alignment_Problem_doubles_back:
      return {problem.kind, "is where the line doubles back", problem.doubles_back};
    case alignment_Problem_no_fit:
      return {problem.kind, "no line that keeps the limits was found along the points"};
    case alignment_Problem_lone_end:
      return {problem.kind, "is an end point that's too far from the rest", problem.lone_end};
    case alignment_Problem_bad_hold:
      return {problem.kind, "each held index has to be that of a point"};
  }
  throw std::logic_error("the library gave a problem that this header doesn't know");
}

// Owns all that one call allocates, including its result.
struct Heap {
  alignment_Heap heap = {};
  ~Heap() { alignment_free_heap(&heap); }
};

// The library reads the points where they lie.
inline alignment_PointSlice slice_of(const std::vector<Point> &points) {
  static_assert(sizeof(Point) == sizeof(alignment_Point) &&
                offsetof(Point, north) == offsetof(alignment_Point, north) &&
                offsetof(Point, east) == offsetof(alignment_Point, east) &&
                offsetof(Point, adjustment_left) == offsetof(alignment_Point, adjustment_left) &&
                offsetof(Point, adjustment_right) == offsetof(alignment_Point, adjustment_right) &&
                offsetof(Point, left_out) == offsetof(alignment_Point, left_out));
  return {reinterpret_cast<const alignment_Point *>(points.data()), points.size()};
}

inline Alignment copy_of(const alignment_Alignment &alignment) {
  const auto &[elements, measurements, beyond, doubtful] = alignment;
  return {{elements.data, elements.data + elements.size},
          {measurements.data, measurements.data + measurements.size},
          {beyond.data, beyond.data + beyond.size},
          {doubtful.data, doubtful.data + doubtful.size}};
}

}  // namespace detail

// Throws Refused for bad input, and std::runtime_error if the library stops, as it does when memory
// runs out. Calls share nothing, so several threads may make them at once.
inline Alignment fit(const std::vector<Point> &points, const Limits &limits) {
  detail::Heap memory;
  alignment_AlignmentOrProblem answer;
  if (alignment_try_fit(&memory.heap, detail::slice_of(points), &limits, &answer) !=
      alignment_RETURNED) {
    throw std::runtime_error(alignment_stopped());
  }
  if (answer.kind == alignment_AlignmentOrProblem_failed) throw detail::refusal(answer.failed);
  return detail::copy_of(answer.ok);
}

// Fits the points, and then moves the line by up to `max_shift` meters to spare the listed supports.
// At a point whose index is in `held`, it moves by no more than 1 mm. This throws as `fit` does.
inline Steered steer(const std::vector<Point> &points, const Limits &limits, double max_shift,
                     const std::vector<size_t> &held = {}) {
  // An index that's too large for these comes out negative, and is still refused.
  std::vector<int64_t> indexes(held.begin(), held.end());
  detail::Heap memory;
  alignment_SteeredOrProblem answer;
  if (alignment_try_steer(&memory.heap, detail::slice_of(points), &limits, max_shift,
                          {indexes.data(), indexes.size()}, &answer) != alignment_RETURNED) {
    throw std::runtime_error(alignment_stopped());
  }
  if (answer.kind == alignment_SteeredOrProblem_failed) throw detail::refusal(answer.failed);

  const auto &[alignment, shift, spared] = answer.ok;
  return {detail::copy_of(alignment),
          {shift.data, shift.data + shift.size},
          {spared.data, spared.data + spared.size}};
}

}  // namespace railway
#pragma GCC visibility pop
