// Copies of parts of a region, in the order that they were made, packed into one buffer.
import ./memory { line_size }

// `size` bytes that belong at the region's offset `at`, and are kept at the buffer's offset `from`.
pub data Part { at: Size, size: Size, from: Size }

pub fn Part.first_line(self) -> Size { @at / line_size }
pub fn Part.end_line(self) -> Size { (@at + @size).ceil_div(line_size) }

pub spec fn Part.covers(self, line: Int) -> Bool {
  @at < (line + 1) * line_size and line * line_size < @at + @size
}

// Returns the piece of a part that's in those of its lines. The region's last line may be short.
pub fn Part.narrowed(self, first: Size, end: Size) -> Part {
  at = first * line_size
  Part { at, size: min(end * line_size, @at + @size) - at, from: @from + at - @at }
}

// Returns the pieces of these parts that are in those lines. They have to be in the region's order.
pub fn parts_in(parts: [Part], first: Size, end: Size) -> List<Part> {
  claim every line: Int {
    if cover(result, line) { first <= line < end }
  }

  var pieces = List<Part>()
  for part in parts[parts.partition_point(earlier => earlier.end_line() <= first)..] {
    if part.first_line() >= end { break }
    pieces.push(part.narrowed(max(first, part.first_line()), end))
  }

  pieces
}

pub spec fn cover(parts: [Part], line: Int) -> Bool {
  any part in parts { part.covers(line) }
}

// Whether two images differ only in lines that these parts cover.
pub spec fn cover_changes(parts: [Part], was: [u8], now: [u8]) -> Bool {
  now.size == was.size
    and every at in 0..now.size { now[at] == was[at] or cover(parts, at / line_size) }
}

pub type Copies { pub readonly parts: List<Part> = [], pub readonly buffer: List<u8> = [] }

pub spec fn Copies.covers(self, line: Int) -> Bool { cover(@parts, line) }

pub fn Copies.new() -> Copies { Copies {} }

pub inline fn Copies.add(edit self, at: Size, bytes: [u8]) {
  @parts.push(Part { at, size: bytes.size, from: @buffer.size })
  @buffer.extend(bytes)
}

pub fn Copies.bytes_of(self, part: Part) -> [u8] { @buffer[part.from..part.from + part.size] }

// Exchanges these pieces of the copies with the bytes at their places in the image. Returns copies
// of what the image had there, in the same memory.
pub fn Copies.swap_into(take self, edit image: [u8], take pieces: List<Part>) -> Copies {
  claim result.parts == old pieces, cover_changes(result.parts, old image, image)

  for piece in pieces {
    edit kept = @buffer[piece.from..][..piece.size]
    edit place = image[piece.at..][..piece.size]
    for i in 0..piece.size { swap(edit kept[i], edit place[i]) }
  }

  Copies { parts: pieces, buffer: take @buffer }
}

// Returns the number of each line that has a copy, once for each copy.
pub fn Copies.lines(self) -> List<Int> {
  claim every line: Int { result.has(line) == @covers(line) }

  var lines = List<Int>()
  for part in @parts {
    spec before = lines
    for next in part.first_line()..part.end_line() {
      invariant every line: Int {
        lines.has(line) == (before.has(line) or part.first_line() <= line < next)
      }

      lines.push(next)
    }
  }

  lines
}

pub fn Copies.clear(edit self) {
  @parts.clear()
  @buffer.clear()
}

pub fn Copies.shrink_to_fit(edit self) {
  @parts.shrink_to_fit()
  @buffer.shrink_to_fit()
}

// Replaces the parts from the one at `start` on with these pieces of them, which are in order.
// Pieces that follow on in the region are joined, so that many short stores don't cost a part each.
pub fn Copies.keep_only(edit self, start: Size, pieces: [Part]) {
  require start <= @parts.size

  var from = @parts.get(start)?.from else @buffer.size
  @parts.truncate(start)
  for piece in pieces {
    if piece.from != from { @buffer.copy_items(piece.from, from, piece.size) }
    if @parts.size > start and @parts.last() is some(last) and last.at + last.size == piece.at {
      @parts[@parts.size - 1].size += piece.size
    } else {
      @parts.push(Part { ..piece, from })
    }

    from += piece.size
  }

  @buffer.truncate(from)
}

// Returns the bytes of the lines from `first` up to `end`. An image's last line may be short.
pub fn lines_of(image: [u8], first: Size, end: Size) -> [u8] {
  require first <= end, first * line_size <= image.size

  image[first * line_size..min(end * line_size, image.size)]
}

// Whether a copy of the image's lines from `first` on has this line just as the image does.
pub spec fn is_copied(image: [u8], line: Int, copied: [u8], first: Int) -> Bool {
  end = min((line + 1) * line_size, image.size)
  0 <= first <= line
    and end == min((line + 1) * line_size, first * line_size + copied.size)
    and every at in line * line_size..end { copied[at - first * line_size] == image[at] }
}
