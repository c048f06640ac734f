// The whole job, from the bytes of a memory to its track and its map. It uses no ports.
import ./memory_map { Stretch, map_memory }
import ./record { Record, record_at }
import ./scan
import ./track { Rejected, choose_track, rejected_from }

pub data Salvage { track: List<Record>, rejected: List<Rejected>, map: List<Stretch> }

pub fn salvage(memory: [u8]) -> Salvage {
  landmarks = scan.find_landmarks(memory)
  candidates = landmarks.markers.filter_map(start => record_at(memory, start))
  track = choose_track(candidates)
  map = map_memory(memory.size, track, landmarks.blank_runs)
  rejected = rejected_from(candidates, track)
  Salvage { track, rejected, map }
}
