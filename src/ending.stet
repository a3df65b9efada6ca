// Chooses which plans the page ends with.
import ./planner
import ./route { Conditions, Route, Start }

pub type Ending =
  | route(best: Route, branch: Start, fallback: Route?)
  | stay_at_base
  | way_home(Route)
  | no_way_back(late: Route?)  // There's none in time, but there may be a late one.

pub fn choose(conditions: Conditions, start: Start) -> Ending {
  claim result.is_checked(conditions)

  // The route is the planner's, and the fallback is its own route and not the first one again.
  claim (result is :route(_, _, _)) == (planner.best_route(conditions, start) is not none)
  claim if result is :route(best, branch, fallback) {
    planner.best_route(conditions, start) == best
      and branch == best.branch_at(planner.mainstay(best, conditions))
      and fallback == planner.best_plan(conditions, branch)
  }

  // With no route, a guide who's away is given the planner's way home, and a late one only if
  // there's none in time.
  claim if planner.best_route(conditions, start) is none {
    if start.place == conditions.trip.base {
      result is :stay_at_base
    } else if planner.way_home(conditions, start) is some(home) {
      result is :way_home(given) and given == home
    } else {
      result is :no_way_back(late) and late == planner.late_way_home(conditions, start)
    }
  }

  if planner.best_route(conditions, start) is some(best) {
    branch = best.branch_at(planner.mainstay(best, conditions))
    return :route(best, branch, planner.best_plan(conditions, branch))
  }

  if not start.is_away(conditions.trip) { return :stay_at_base }
  if planner.way_home(conditions, start) is some(home) { return :way_home(home) }
  :no_way_back(planner.late_way_home(conditions, start))
}

// Each of its plans has passed the check that lets it be printed.
pub spec fn Ending.is_checked(self, conditions: Conditions) -> Bool {
  match self {
    :route(best, branch, fallback) => {
      best.is_checked(conditions)
        and if fallback is some(found) {
          found.start == branch
            and found.is_checked(conditions)
            and route.makes_no_visit(found.steps, branch.place)
        }
    }
    :way_home(home) => home.is_checked(conditions)
    :no_way_back(some(late)) => late.is_checked_as_late(conditions)
    :stay_at_base | :no_way_back(none) => true
  }
}
