// What the page says about each room, in figures and in words.
import ./estimate { SquareMillimeters }
import ./family { Family }
import ./finding { Finding }
import ./household { Stage }
import ./moving
import ./rooms { Name }
import ./survey { stride_mm }
import ./world { World }

// How the scouts' estimate compares with the truth. They're allowed to be off by a fifth or so.
pub type Error = too_small | fair | too_large

pub fn error_of(seems: SquareMillimeters, area: SquareMillimeters) -> Error {
  if seems * 5 < area * 4 { :too_small } else if seems * 4 > area * 5 { :too_large } else { :fair }
}

// The figures to show for a room: those that are coming in now, or else those of its last survey.
pub fn latest_finding(world: World, name: Name) -> Finding? {
  if world.colony.holder_of(name) is some(family) {
    if Finding.of(world.colony.household(family)) is some(finding) { return finding }
  }

  copy world.findings.get(name)
}

pub fn status(world: World, name: Name) -> Text {
  if world.colony.holder_of(name) is some(family) {
    return "{family.title}{doing(world.colony.household(family).stage())}"
  }

  family = world.colony.invited_to(name) else return "Nobody is here just now."
  "{family.title} is gathering its scouts to come here."
}

table doing(stage: Stage?) -> Str {
  :first_walk      => "'s scouts are on their first walk, each laying her own scent."
  :lifting         => "'s scouts are in camp, and any mats are being lifted."
  :second_walk     => "'s scouts are on their second walk, counting crossings."
  :deciding        => "'s scouts are in camp, voting."
  :moving_in       => "'s scouts are leading the household in."
  :at_home         => " has moved in."
  :leaving or none => " is leaving."
}

// What the scouts chose, and whether they were right.
pub fn verdict(finding: Finding, area: SquareMillimeters) -> Text {
  (report, title) = (finding.report, finding.family.title)
  tally = "{report.believers} of {report.estimates.size}"
  if not finding.has_voted { return "So far, {tally} believe that {title} will fit." }

  (believers, doubters) = if report.believers == 0 {
    ("none of the {report.estimates.size}", "They")
  } else {
    (tally, "The rest")
  }

  outside = moving.left_outside(report.need, area)
  ending = match (report.is_in_favor(), outside == 0) {
    (true, true) => "They were right."
    (true, false) => "They were wrong, and {outside.with_noun("ant", "ants")} had no room."
    (false, true) => "{doubters} were wrong: it would have."
    (false, false) => "{doubters} were right."
  }

  "In the last vote, {believers} believed that {title} would fit. {ending}"
}

// The scout whom the viewer is following.
pub data Followed { family: Family, number: Size }

// She's followed for as long as her household is surveying the room.
pub fn followed_in(world: World, name: Name, number: Size) -> Followed? {
  family = try world.colony.holder_of(name)
  if world.colony.household(family).has_taken_room() { return none }
  Followed { family, number }
}

// Her walks so far in millimeters, and what she makes of them. She chooses when she has finished.
pub data Tally {
  first_walk: Int,
  second_walk: Int,
  crossings: Int,
  estimate: SquareMillimeters,
  approves: Bool?,
}

pub fn tally_of(world: World, followed: Followed) -> Tally {
  hers = world.colony.household(followed.family).scouts[followed.number].survey
  has_finished = 0 < hers.second_walk.size and hers.second_walk.size == hers.trail.size
  Tally {
    first_walk: hers.trail.size * stride_mm,
    second_walk: hers.second_walk.size * stride_mm,
    crossings: hers.crossings.size,
    estimate: hers.estimate(),
    approves: if has_finished { hers.approves(followed.family.need) } else { none },
  }
}
