// A small caller. It reads a survey from standard input, one "north,east,left,right" line for each
// point, and prints the elements, the points, the supports that can't reach the line, and the elements
// that are doubtful. Given a greatest shift, and any points to hold, it steers the line.
// A point whose line ends with ",out" is left out of the plain fit.

#include <cmath>
#include <cstdio>
#include <cstdlib>
#include <iostream>

#include "railway.hpp"

namespace {

double parse_limit(const char *text) {
  double meters;
  char extra;
  if (std::sscanf(text, "%lf %c", &meters, &extra) != 1) {
    throw std::runtime_error(std::string(text) + " isn't a number");
  }
  return meters;
}

// One that's too large comes out as the largest, which the library refuses.
size_t parse_index(const std::string &text) {
  if (text.empty() || text.find_first_not_of("0123456789") != std::string::npos) {
    throw std::runtime_error(text + " isn't a point's index");
  }
  return std::strtoull(text.c_str(), nullptr, 10);
}

// Whether it's just the word, with any spaces around it.
bool says_out(const std::string &text) {
  size_t first = text.find_first_not_of(" \t\r"), last = text.find_last_not_of(" \t\r");
  return first != std::string::npos && text.substr(first, last + 1 - first) == "out";
}

// Blank lines and those that begin with # are skipped.
std::vector<railway::Point> read_points() {
  std::vector<railway::Point> points;
  std::string line;
  for (size_t number = 1; std::getline(std::cin, line); number++) {
    // It may stand where a newline was, and sscanf wouldn't see the points after it.
    if (line.find('\0') != std::string::npos) {
      throw std::runtime_error("line " + std::to_string(number) + " has a zero byte");
    }
    if (line.find_first_not_of(" \t\r") == std::string::npos || line[0] == '#') continue;
    railway::Point point;
    char extra;
    int used;
    int fields = std::sscanf(line.c_str(), "%lf ,%lf ,%lf ,%lf %c%n", &point.north, &point.east,
                             &point.adjustment_left, &point.adjustment_right, &extra, &used);
    if (fields == 5 && extra == ',') {
      point.left_out = true;
      if (!says_out(line.substr(used))) {
        throw std::runtime_error("line " + std::to_string(number) + " isn't north,east,left,right,out");
      }
    } else if (fields != 4) {
      throw std::runtime_error("line " + std::to_string(number) + " isn't north,east,left,right");
    }
    points.push_back(point);
  }
  // std::cin reads through stdin, and takes an error there for the end of the file.
  if (std::cin.bad() || std::ferror(stdin)) throw std::runtime_error("the survey couldn't be read");
  return points;
}

const char *name_of(alignment_Kind kind) {
  if (kind == alignment_Kind_straight) return "straight";
  return kind == alignment_Kind_arc ? "arc" : "clothoid";
}

void print_spared(const railway::Steered &steered) {
  std::printf("\nSupports spared: %zu\n", steered.spared.size());
  for (size_t i : steered.spared) {
    std::printf("point %zu at %.3f m, where the line moved %.1f mm to the %s\n", i,
                steered.measurements[i].chainage, std::abs(steered.shift[i]) * 1000,
                steered.shift[i] > 0 ? "right" : "left");
  }
}

// `steered` is the same answer, if it was steered.
void print(const railway::Alignment &alignment, const std::vector<railway::Point> &points,
           const railway::Steered *steered = nullptr) {
  std::puts("element  kind      from (m)  length (m)  radius (m)");
  for (size_t i = 0; i < alignment.elements.size(); i++) {
    const auto &element = alignment.elements[i];
    std::printf("%7zu  %-8s %9.3f %11.3f", i, name_of(element.kind), element.start_chainage,
                element.end_chainage - element.start_chainage);
    if (element.kind == alignment_Kind_arc) {
      double curvature = element.start.curvature;
      std::printf(" %11.1f %s", 1 / std::abs(curvature), curvature > 0 ? "right" : "left");
    }
    std::puts("");
  }

  std::printf("\n  point  element  chainage (m)  offset right (mm)%s\n", steered ? "  shift right (mm)" : "");
  for (size_t i = 0; i < points.size(); i++) {
    const auto &measured = alignment.measurements[i];
    std::printf("%7zu %8zu %13.3f %18.1f", i, size_t(measured.element), measured.chainage,
                measured.offset * 1000);
    if (steered) std::printf(" %17.1f", steered->shift[i] * 1000);
    std::puts("");
  }

  std::printf("\nSupports beyond their adjustment: %zu\n", alignment.beyond_adjustment.size());
  for (size_t i : alignment.beyond_adjustment) {
    const auto &measured = alignment.measurements[i];
    bool is_right = measured.correction > 0;
    std::printf("point %zu at %.3f m needs %.1f mm to the %s, and has %.1f\n", i, measured.chainage,
                std::abs(measured.correction) * 1000, is_right ? "right" : "left",
                (is_right ? points[i].adjustment_right : points[i].adjustment_left) * 1000);
  }

  if (steered) print_spared(*steered);

  std::printf("\nDoubtful elements: %zu\n", alignment.doubtful.size());
  for (size_t i : alignment.doubtful) {
    const auto &element = alignment.elements[i];
    std::printf("element %zu from %.3f m to %.3f m\n", i, element.start_chainage, element.end_chainage);
  }
}

}  // namespace

int main(int count, char **arguments) {
  if (count < 5) {
    std::cerr << "usage: realign MIN_RADIUS MIN_TRANSITION MIN_ARC_OR_STRAIGHT WANDER"
                 " [MAX_SHIFT [HELD_POINT...]] < survey.csv\n";
    return 2;
  }

  try {
    railway::Limits limits{.min_radius = parse_limit(arguments[1]),
                           .min_transition_length = parse_limit(arguments[2]),
                           .min_arc_or_straight_length = parse_limit(arguments[3]),
                           .wander = parse_limit(arguments[4])};
    if (count == 5) {
      auto points = read_points();
      print(railway::fit(points, limits), points);
    } else {
      double max_shift = parse_limit(arguments[5]);
      std::vector<size_t> held;
      for (int i = 6; i < count; i++) held.push_back(parse_index(arguments[i]));
      auto points = read_points();
      auto steered = railway::steer(points, limits, max_shift, held);
      print(steered, points, &steered);
    }
    if (std::fflush(stdout) != 0 || std::ferror(stdout)) {
      throw std::runtime_error("the report couldn't be written");
    }
  } catch (const std::exception &error) {
    std::cerr << "realign: " << error.what() << "\n";
    return 1;
  }
}
