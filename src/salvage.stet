// The whole job, from the bytes of a memory to its track and its map. It uses no ports.
import ./memory_map { Stretch, covers_once, map_memory, matches_track }
import ./record { Record, is_stored, record_at }
import ./scan
import ./track { Rejected, choose_track, goes_forward, rejected_from }

pub data Salvage { track: List<Record>, rejected: List<Rejected>, map: List<Stretch> }

pub fn salvage(memory: [u8]) -> Salvage {
  // Nothing is invented, and nothing is recovered that fails its checksum.
  claim every record in result.track { is_stored(memory, record) }
  claim goes_forward(result.track)
  claim covers_once(result.map, memory.size) and matches_track(result.map, result.track)

  landmarks = scan.find_landmarks(memory)
  candidates = landmarks.markers.filter_map(start => record_at(memory, start))
  track = choose_track(candidates)
  map = map_memory(memory.size, track, landmarks.blank_runs)
  rejected = rejected_from(candidates, track)
  Salvage { track, rejected, map }
}
