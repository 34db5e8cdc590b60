// Makes sets of lanes, for the tests of several modules.

import ./lanes { Lane, Lanes }

pub fn lanes_of(members: [Lane]) -> Lanes {
  var lanes = Lanes.empty()
  for lane in members { lanes.add(lane) }
  lanes
}
