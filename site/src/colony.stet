// All of the households, and which of them goes to which room. No two ever hold the same one.
import ./board { Cell }
import ./family { Family }
import ./household { Household, Stage }
import ./plan { Plan }
import ./rooms { Name, Room }
import ./scout { Strides }

// A household with an invitation goes to that room next, and nobody else may take it.
pub type Colony {
  pub readonly households: List<Household>,
  invitations: Map<Family, Name> = Map(),
  last_held: Map<Name, Int> = Map(),
  steps: Int = 0,
}
  claim @households.size == Family.all.size
  claim every k, household in @households { Int(household.family) == k }
  // No two households hold the same room.
  claim every k, one in @households {
    every j, other in @households {
      k == j or one.holds() is none or one.holds() != other.holds()
    }
  }
  // A room that's kept for one isn't held by any, or kept for another.
  claim every family, name in @invitations {
    (every household in @households { household.holds() != name })
      and every other, kept in @invitations { other == family or kept != name }
  }

pub fn Colony.new() -> Colony {
  Colony { households: Family.all.map(family => Household(family, u32(Int(family)))) }
}

pub fn Colony.household(self, family: Family) -> read Household { @households[Int(family)] }

pub fn Colony.holder_of(self, name: Name) -> Family? {
  claim every household in @households {
    (household.holds() == name) == (result == household.family)
  }

  Family.all.first_where(family => @household(family).holds() == name)
}

pub fn Colony.invited_to(self, name: Name) -> Family? {
  Family.all.first_where(family => @invitations.get(family) == name)
}

// Moves one household on by a beat, with walks of this length. If it's in camp, it sets out for a
// room.
pub fn Colony.step(edit self, family: Family, plan: Plan, all: [Room], strides: Strides) {
  if @household(family).visit is none and @next_room(family, all) is some(name) {
    _ = @invitations.swap_remove(family)
    if rooms.named(all, name) is some(room) { @households[Int(family)].begin_visit(room, strides) }
  }

  @households[Int(family)].heed_length(strides)
  prove every _, kept in @invitations { @households[Int(family)].holds() != kept }
  @households[Int(family)].step(plan)
  @steps += 1
  if @household(family).holds() is some(name) { @last_held[name] = @steps }
}

// Without an invitation, it's the room that has stood empty for longest. Its size plays no part.
fn Colony.next_room(self, family: Family, all: [Room]) -> Name? {
  if @invitations.get(family) is some(name) { return name }
  names = all.map(room => room.name)
  free = names.filter(name => @holder_of(name) is none and @invited_to(name) is none)
  free.min_by(name => @last_held.get(name) else 0)
}

// Has a household drop what it's doing, and survey this room from the beginning.
pub fn Colony.send(edit self, family: Family, name: Name) {
  @clear(name)
  @households[Int(family)].leave()
  @invitations[family] = name
}

// Has the room surveyed afresh: by the household that was there, so that the two surveys can be
// compared, or else by the one that has least to lose.
pub fn Colony.send_anyone(edit self, name: Name) {
  if @surveyor_for(name, Family.all) is some(family) { @send(family, name) }
}

// The same, except that nobody is called from a survey of another room, or from acting on one. If
// they're all busy, the room counts as having stood empty for longest.
pub fn Colony.send_anyone_free(edit self, name: Name) {
  free = Family.all.filter(family => @household(family).is_free())
  match @surveyor_for(name, free) {
    some(family) => @send(family, name)
    none => @last_held[name] = -1
  }
}

fn Colony.surveyor_for(self, name: Name, candidates: [Family]) -> Family? {
  uninvited = candidates.filter(family => not @invitations.has(family))
  volunteer = uninvited.min_by(family => cost_of_leaving(@household(family).stage()))
  @holder_of(name) else @invited_to(name) else volunteer
}

table cost_of_leaving(stage: Stage?) -> Int {
  none                      => 0
  :leaving                  => 1
  :at_home                  => 2
  :first_walk               => 3
  :lifting or :moving_in    => 4
  :second_walk or :deciding => 5
}

// Calls everyone away from a room.
pub fn Colony.clear(edit self, name: Name) {
  if @holder_of(name) is some(family) { @households[Int(family)].leave() }
  @invitations.retain((_, invited) => invited != name)
}

// Tells a room's household that its tunnel may take another way to the same door.
pub fn Colony.reroute(edit self, room: Room) {
  if @holder_of(room.name) is some(family) { @households[Int(family)].reroute(room) }
}

pub fn Colony.lift_mats(edit self, name: Name, plan: Plan, is_chosen: fn(Cell) -> Bool) {
  if @holder_of(name) is some(family) { @households[Int(family)].lift_mats(plan, is_chosen) }
}

pub fn Colony.lift_new_mats(edit self, name: Name, plan: Plan, before: Plan) {
  if @holder_of(name) is some(family) { @households[Int(family)].lift_new_mats(plan, before) }
}
