// Everything that's on the board. It knows nothing of the page or the GPU.
import ./plan { Plan }
import ./rooms { Room }

// `revision` goes up whenever the plan or the tunnels change, so that they can be drawn afresh.
pub type World {
  pub readonly plan: Plan,
  pub readonly rooms: List<Room>,
  pub readonly revision: Int = 0,
}

pub fn World.new(plan: Plan) -> World { World { plan, rooms: rooms.find(plan) } }
