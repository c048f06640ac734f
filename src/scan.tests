import ./collar { blank }
import ./piece { PieceSize }

data Landmarks { markers: List<Size>, blank_runs: List<Span> }

fn landmarks_of(memory: [u8], piece_size: PieceSize = max_piece_size) -> Landmarks {
  var found = Landmarks { markers: [], blank_runs: [] }
  var piece = Piece.new()
  var markers = Markers.new()
  for base in 0..memory.size by piece_size {
    piece.load(base, piece_size, memory.size, (edit into) => {
      into.copy_from(memory[base..base + into.size])
    })

    find_landmarks(piece, edit markers, edit found.blank_runs)
    for at in markers.offsets() { found.markers.push(base + at) }
  }

  found
}

fn plain_landmarks(memory: [u8]) -> Landmarks {
  var markers = List<Size>(), blank_runs = List<Span>(), run_start: Size = 0
  for at, byte in memory {
    next = memory.get(at + 1)
    if byte == 0xc0 and next == 0x1a { markers.push(at) }
    if byte != 0xff {
      run_start = at + 1
    } else if next is none or (next != 0xff and at + 1 - run_start >= 8) {
      blank_runs.push(Span { start: run_start, end: at + 1 })
    }
  }

  Landmarks { markers, blank_runs }
}

test "markers and runs, worked by hand" {
  memory = concat([[0xc0, 0xc0, 0x1a], blank(7), [0xc0, 0x1a], blank(8), [0xc0], blank(2)])
  expect landmarks_of(memory) == Landmarks {
    markers: [1, 10],
    blank_runs: [Span { start: 12, end: 20 }, Span { start: 21, end: 23 }],
  }

  expect landmarks_of([]) == Landmarks { markers: [], blank_runs: [] }
}

type Part = marker | first_half | second_half | short_run(ShortRun) | long_run(u8) | other(u8)
type ShortRun = Int where 1 <= it <= 10

test "it agrees with a plain scan" (parts: List<Part>, piece_size: u8) {
  var memory = List<u8>()
  for part in parts {
    match part {
      :marker => memory.extend([0xc0, 0x1a])
      :first_half => memory.push(0xc0)
      :second_half => memory.push(0x1a)
      :short_run(size) => memory.append(blank(size))
      :long_run(size) => memory.append(blank(size))
      :other(byte) => memory.push(byte)
    }
  }

  expect landmarks_of(memory) == plain_landmarks(memory)
  expect landmarks_of(memory, Int(piece_size) + 1) == plain_landmarks(memory)
}

// Generated inputs seldom put an edge just where a block or the memory ends.
test "it agrees with a plain scan in every lane, at every distance from the end" {
  marker_bytes: List<u8> = [0xc0, 0x1a]
  for before in 0..=120 {
    for after in [0, 1, 2, 6, 7, 8, 9, 55, 56, 57, 63, 64, 65] {
      for middle in [marker_bytes, blank(1), blank(7), blank(8), blank(9), blank(120), blank(260)] {
        memory = List.filled(before, u8(0)) + middle + List.filled(after, u8(0))
        expect landmarks_of(memory) == plain_landmarks(memory)
      }
    }
  }
}

test "memory that's nothing but markers" {
  memory = List.filled_by(301, at => if at % 2 == 0 { u8(0x1a) } else { 0xc0 })
  expect landmarks_of(memory).markers == List.filled_by(150, i => Size(2 * i + 1))

  full = List.filled_by(max_piece_size + 300, at => if at % 2 == 0 { u8(0xc0) } else { 0x1a })
  expect landmarks_of(full) == plain_landmarks(full)
}
