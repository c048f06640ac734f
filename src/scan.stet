// Finds every marker and every erased stretch, in one pass of vector comparisons.
import masks
import ./record { marker }

pub const erased_byte: u8 = 0xff

// Data has shorter runs of 0xFF by chance, as in a small negative number.
pub const min_erased = 8

// Each step compares 64 bytes but only reports on the first 56, so that whatever starts in those
// can be seen in full without the next block.
const block_size = 64
const step = block_size - min_erased
const reported_lanes = (u64(1) << step) - 1

// The bytes from `start` up to, but not including, `end`.
pub data Span { start: Size, end: Size }

// Both lists are in the order of the memory.
pub data Landmarks {
  markers: List<Size>,
  // The whole runs of 0xFF that have `min_erased` bytes or more, or that end the memory.
  blank_runs: List<Span>,
}

pub simd fn find_landmarks(memory: [u8]) -> Landmarks {
  var scanner = Scanner {}, at: Size = 0
  while at + block_size <= memory.size {
    scanner.add_block(memory[at..at + block_size], at)
    at += step
  }

  // The memory is read as if erased bytes followed it. They can't complete a marker, and they make
  // a short run at the very end long enough to count.
  while at < memory.size {
    var padded = [erased_byte; block_size]
    padded[..memory.size - at].copy_from(memory[at..])
    scanner.add_block(padded, at)
    at += step
  }

  scanner.finish(memory.size)
}

type Scanner {
  markers: List<Size> = [],
  blank_runs: List<Span> = [],
  // Where the run began, if the last block ended in one.
  run_start: Size? = none,
}

inline fn Scanner.add_block(edit self, block: [u8], at: Size) {
  require block.size == block_size

  firsts = masks.bitmask_x64(k => block[k] == marker[0])
  seconds = masks.bitmask_x64(k => block[k] == marker[1])
  var markers = firsts & (seconds >> 1) & reported_lanes
  while markers != 0 {
    @markers.push(at + masks.first_set_bit(markers))
    markers = masks.clear_first_set_bit(markers)
  }

  // Only the two ends of a run cost anything, however long it is.
  windows = eight_in_a_row(masks.bitmask_x64(k => block[k] == erased_byte))
  var edges = (windows ^ ((windows <<% 1) | u64(@run_start is not none))) & reported_lanes
  while edges != 0 {
    edge = at + masks.first_set_bit(edges)
    edges = masks.clear_first_set_bit(edges)
    if @run_start.take() is some(start) {
      // The run's last window began one byte before this edge.
      @blank_runs.push(Span { start, end: edge - 1 + min_erased })
    } else {
      @run_start = edge
    }
  }
}

fn Scanner.finish(take self, size: Size) -> Landmarks {
  // A run that starts in the padding isn't in the memory.
  if @run_start is some(start) and start < size { @blank_runs.push(Span { start, end: size }) }
  Landmarks { markers: @markers, blank_runs: @blank_runs }
}

// Returns a mask with bit k set if bits k to k + 7 are all set.
inline fn eight_in_a_row(mask: u64) -> u64 {
  twos = mask & (mask >> 1)
  fours = twos & (twos >> 2)
  fours & (fours >> 4)
}
