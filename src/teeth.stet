// Turns each gear so that its teeth fall into its neighbors' gaps.
import math { pi, tau }
import ./layout { center }
import ./machine { Machine }
import ./shapes { bearing }

// The play between meshed teeth, as a part of the distance from one tooth to the next.
const backlash = 0.04

// Gives each axle a phase, so that its tooth k points (phase + k) / size of a turn from the x axis.
// Returns none if the teeth that close a ring of gears would hit each other.
pub fn phases(machine: Machine) -> List<F64>? {
  var settled = List<F64?>.filled(machine.axles.size, none)
  for mesh in machine.meshes() {
    from_phase = settled[mesh.from] else 0.0
    settled[mesh.from] = from_phase

    // Counted in teeth up to the point of contact, the two gears have to be half a tooth apart.
    angle = bearing(center(machine.axles[mesh.from]), center(machine.axles[mesh.to]))
    wanted =
      (F64(mesh.from_size) * angle + F64(mesh.to_size) * (angle + pi)) / tau - from_phase - 0.5
    to_phase = settled[mesh.to] else wanted - wanted.floor()
    error = to_phase - wanted
    if (error - error.round()).abs() > backlash { return none }
    settled[mesh.to] = to_phase
  }

  settled.map(phase => phase else 0.0)
}
