// Puts a turn's outcome into words: what came of every order, and why.
import ./bucket { Bucket, rim }
import ./climbs { ClimbResult, judge }
import ./crab { Crab }
import ./forces { Forces }
import ./turn { Escape, Fall, Outcome, escape_points, support_points }

// One sentence or two for each thing that happened, in the order that the rules apply.
pub fn story(outcome: Outcome) -> List<Text> {
  proved require outcome.is_coherent()

  forces = outcome.forces
  crabs = forces.bucket.crabs()
  lines = crabs.filter_map(crab => tug_of_war_line(forces, crab))
    + forces.loose.filter_map(crab => pull_line(forces, crab))
    + crabs.filter(crab => not forces.loose.has(crab)).filter_map(crab => pull_line(forces, crab))
    + crabs.filter_map(crab => brace_line(forces, crab))
    + crabs.filter_map(crab => climb_line(forces, crab, try judge(forces, crab)))
    + outcome.falls.filter_map(fall => collapse_line(outcome, fall))
    + crabs.filter_map(crab => shortfall_line(outcome, crab))
    + outcome.falls.map(fall => "{fall.crab} lands {position(outcome.bucket, fall.crab)}.")
    + outcome.escapes.map(escape => escape_line(escape))

  if lines.is_empty() { ["Everyone grips, and nobody moves."] } else { lines }
}

// A pair gets one line, from the crab on the left.
fn tug_of_war_line(forces: Forces, crab: Crab) -> Text? {
  proved require forces.orders.suit(forces.bucket) and forces.bucket.holds(crab)

  :pull(other) = forces.orders.given_to(crab) else return none
  is_on_left = forces.bucket.space_of(crab).pile < forces.bucket.space_of(other).pile
  if not (is_on_left and forces.is_tug_of_war(crab, other)) { return none }
  "{crab} and {other} pull each other, which cancels out."
}

fn pull_line(forces: Forces, crab: Crab) -> Text? {
  proved require forces.orders.suit(forces.bucket) and forces.bucket.holds(crab)

  pullers = forces.pullers(crab)
  if pullers.is_empty() { return none }

  balance = "(pull {forces.net_pull(crab)} against hold {forces.hold(crab)})"
  if forces.loose.has(crab) {
    "{crab} is pulled loose by {listed(pullers)} {balance}."
  } else if forces.net_pull(crab) == 0 {
    "{listed(pullers)} pull {crab} from opposite sides, which cancels out."
  } else {
    "{crab} holds on against {listed(pullers)} {balance}."
  }
}

fn brace_line(forces: Forces, helper: Crab) -> Text? {
  :brace(target) = forces.orders.given_to(helper) else return none
  if forces.loose.has(helper) {
    "{helper} was pulled away, so its brace on {target} fails."
  } else {
    "{helper} braces {target}."
  }
}

fn climb_line(forces: Forces, crab: Crab, climb: ClimbResult) -> Text {
  proved require forces.orders.suit(forces.bucket) and forces.bucket.holds(crab)

  strength = forces.strength(crab)
  match climb {
    :mounts(pile) if pile == forces.bucket.space_of(crab).pile => "{crab} reaches over the rim."
    :mounts(pile) => "{crab} climbs onto pile {pile + 1}."
    :overtakes(rider) =>
      "{crab} climbs over {rider} (strength {strength} against hold {forces.hold(rider)})."
    :pulled_loose => "{crab} can't climb, as it was pulled loose."
    :too_high(rise) => "{crab} can't climb {rise} levels with strength {strength}."
    :blocked(rival) => "{crab}'s climb is blocked by {rival}'s (strength {strength} against {forces.strength(rival)})."
    :held_down(rider) =>
      "{crab} is held down by {rider} (strength {strength} against hold {forces.hold(rider)})."
    :no_foothold(rider) if forces.loose.has(rider) =>
      "{crab} can't climb over {rider}, which was pulled away."
    :no_foothold(rider) => "{crab} can't climb over {rider}, which is climbing too."
  }
}

fn collapse_line(outcome: Outcome, fall: Fall) -> Text? {
  if fall.cause != :buckled(fall.crab) { return none }
  riders = outcome.falls.filter(other => other.cause == fall.cause and other != fall)
  "CRASH! With no brace and nobody beside it, {fall.crab} buckles, and brings down "
    + "{listed(riders.map(rider => rider.crab))}."
}

// Explains a crab that kept its footing, but ended lower than it should have.
fn shortfall_line(outcome: Outcome, crab: Crab) -> Text? {
  proved require outcome.is_coherent() and outcome.forces.bucket.holds(crab)

  if not outcome.bucket.has(crab) or outcome.falls.any(fall => fall.crab == crab) { return none }
  aim = level_before_dropping(outcome.forces, crab)
  if outcome.bucket.space_of(crab).level == aim { return none }
  drops = if aim > rim { "misses the rim and drops" } else { "drops" }
  "With a gap beneath it, {crab} {drops}, ending {position(outcome.bucket, crab)}."
}

fn level_before_dropping(forces: Forces, crab: Crab) -> Int {
  proved require forces.orders.suit(forces.bucket) and forces.bucket.holds(crab)

  level = forces.bucket.space_of(crab).level
  is_overtaken = forces.bucket.crabs().any(other => judge(forces, other) == :overtakes(crab))
  match judge(forces, crab) {
    some(:mounts(pile)) => forces.bucket.height(pile) + 1
    some(:overtakes(_)) => level + 1
    else => if is_overtaken { level - 1 } else { level }
  }
}

fn escape_line(escape: Escape) -> Text {
  "{escape.crab} ESCAPES (+{escape_points}), standing on {listed(escape.stood_on)} "
    + "(+{support_points} each)!"
}

fn position(bucket: Bucket, crab: Crab) -> Text {
  proved require bucket.holds(crab)

  space = bucket.space_of(crab)
  "on level {space.level} of pile {space.pile + 1}"
}

// Writes "A1", "A1 and B1" or "A1, B1 and C1".
pub fn listed<T: Shown>(items: [T]) -> Text {
  var text = ""
  for index, item in items {
    if index > 0 {
      text.add(if index == items.size - 1 { " and " } else { ", " })
    }

    text.add("{item}")
  }

  text
}
