// How a campaign stands against its goal, which is what the board acts on.
import ./money { Amount }
import ./pyramid { Pyramid }

// `reach` is what will have been raised when the names run out.
pub type Outlook =
  | goal_reached
  | enough_names
  | plan_too_small(reach: Int)
  | names_run_out(reach: Int, widest_gap: Amount)

pub fn Outlook.new(counted: Pyramid, goal: Amount) -> Outlook {
  claim match result {
    :goal_reached => counted.raised() >= goal
    :enough_names => counted.raised() < goal <= counted.within_reach()
    :plan_too_small(reach) => reach == counted.within_reach()
      and reach < goal
      and counted.tiers.all(tier => tier.names_needed() == 0)
    :names_run_out(reach, level) => reach == counted.within_reach()
      and reach < goal
      and counted.widest_gap()?.level.amount == level
  }

  // A board that has its money is told so, and one with nobody left to ask is never told that it
  // has enough names.
  claim if counted.raised() >= goal { result is :goal_reached }
  claim if result is :enough_names { counted.tiers.any(tier => tier.names > 0) }

  if counted.raised() >= goal { return :goal_reached }
  reach = counted.within_reach()
  if reach >= goal { return :enough_names }
  widest = counted.widest_gap() else return :plan_too_small(reach)
  :names_run_out(reach, widest.level.amount)
}

pub fn percent(part: Int, goal: Amount) -> Int {
  claim if part >= 0 { result * goal <= 100 * part < (result + 1) * goal }

  // It never says 100% too soon.
  claim (result >= 100) == (part >= goal)

  100 * part / goal
}
