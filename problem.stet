// Why a survey was refused. A number is the index of the point at fault, counted from zero.
pub type Problem =
  | bad_limits
  | too_few_points
  | bad_coordinate(Size)
  | bad_adjustment(Size)
  | doubles_back(Size)
  | no_fit
  | lone_end(Size)
  | bad_hold
