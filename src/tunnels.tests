// Simulated tunnels, and what a crawler passes in them. This uses none of the program's logic.
import ./baseline { Baseline, Distance, KnownCrack, KnownSidePipe }
import ./observations { Crack, SidePipe, Sight }
import ./samples { date }

// The archive's survey of a tunnel.
pub fn archived(
  length_cm: Distance,
  joints: [Distance],
  side_pipes: [KnownSidePipe] = [],
  cracks: [KnownCrack] = [],
) -> Baseline {
  Baseline { tunnel: "fleet", date: date("2025-06-01"), length_cm, joints, side_pipes, cracks }
}

pub fn even_joints(length: Int, pipe: Int) -> List<Distance> {
  List.filled_by((length - 1) / pipe, i => Distance(pipe * (i + 1)))
}

// Something that's in a tunnel, at its true distance.
pub data Thing { cm: Int, sight: Sight }

// A tunnel's joints and side pipes, as seen from the upstream manhole.
pub fn landmarks_in(tunnel: Baseline) -> List<Thing> {
  tunnel.joints.map(cm => Thing { cm, sight: :joint }) + tunnel.side_pipes.map(pipe => Thing {
    cm: pipe.cm,
    sight: :side_pipe(SidePipe { clock: pipe.clock }),
  })
}

// The same things, as seen from the other end.
pub fn turned(things: [Thing], length: Int) -> List<Thing> {
  things.map(thing => Thing { cm: length - thing.cm, sight: mirrored(thing.sight) })
}

fn mirrored(sight: Sight) -> Sight {
  match sight {
    :side_pipe(pipe) => :side_pipe(SidePipe { clock: (23 - pipe.clock) % 12 + 1 })
    :crack(crack) => :crack(Crack { ..crack, clock: crack.clock.map(hour => (23 - hour) % 12 + 1) })
    else => sight
  }
}

// What a crawler passes on its way to `stop`, in order, and then how its run ends.
pub fn passed_until(stop: Int, things: [Thing], length: Int) -> List<Thing> {
  end = Thing { cm: min(stop, length), sight: if stop < length { :abandoned } else { :manhole } }
  things.filter(thing => thing.cm < stop).sorted_by(thing => thing.cm) + [end]
}
