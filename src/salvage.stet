// The whole job, from the bytes of a memory to its track and its map. It uses no ports.
import ./draft { Draft }
import ./memory_map { Stretch, covers_once, map_memory, matches_track }
import ./record { is_stored, record_at }
import ./runs { Run, runs_of }
import ./scan
import ./track { Rejected, finish_track, goes_forward, rejected_from, settle }

pub data Salvage { track: List<Run>, rejected: List<Rejected>, map: List<Stretch> }

pub fn salvage(memory: [u8]) -> Salvage {
  // Nothing is invented, and nothing is recovered that fails its checksum.
  tested claim result.track.all(run => run.records(memory, 0).all(each => is_stored(memory, each)))
  tested claim goes_forward(result.track)
  tested claim covers_once(result.map, memory.size) and matches_track(result.map, result.track)

  landmarks = scan.find_landmarks(memory)
  candidates = landmarks.markers.filter_map(start => record_at(memory, start))
  draft = Draft.of(runs_of(candidates))
  corrections = draft.contests()
    .filter_map(contest => { settle(draft.chain, contest, run => run.records(memory, 0)) })

  track = finish_track(take draft.chain, corrections)
  map = map_memory(memory.size, track, landmarks.blank_runs)
  rejected = rejected_from(candidates, track.flat_map(run => run.records(memory, 0)))
  Salvage { track, rejected, map }
}
