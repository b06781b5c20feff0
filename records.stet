// What a redo record or an entry in a batch's log says, and how that's written in a line.
//
// Word 0 is a record's number, or an entry's next line. Word 7 is a checksum, which shows whether
// the line was written whole. The content goes between them:
//
//                         words 1, 2       words 3, 4        words 5, 6
//   publication or free   link             allocated block   freed block
//   move                  destination      source            field that it's along
//   marker                0, log's line    0, 0              0, 0
part of redo

const checksum_word = 7
const checksum_at = checksum_word * word_size

// This bit of word 1 says that the change is a move. No offset is large enough to have it.
const move_flag: u64 = 1 << 63

// These stand for no block, no link and no line of a log. Line 0 is the region's header.
pub const no_block = Extent { first: 0, lines: 0 }
pub const no_link = 0
const no_line = 0

// A link's offset, and the first line of the block that it will lead to.
pub data Relink { at: Size, target: Size }

pub const no_relink = Relink { at: no_link, target: 0 }

// What one publication, free or move does to the links and the bitmap.
pub data Change {
  link: Relink,  // For a move, this is the destination.

  // A publication or a free has one of these, and a replacement has both.
  allocated: Extent = no_block,
  freed: Extent = no_block,

  // A move has a source, and may have a field of the block that it goes along.
  source: Relink = no_relink,
  along: Relink = no_relink,
}
  where link.at != no_link
    and ((source == no_relink and along == no_relink)
      or (allocated == no_block and freed == no_block))

// A marker changes nothing by itself. It uses up a number, and may lead to a batch's log.
pub data Marker { log_line: Size }

pub type Content = change(Change) | marker(Marker)

pub data Record {
  sequence: Size,  // Counts the records since the region was formatted, from 1.
  content: Content,
}

// A line of a batch's log. A commit only writes changes there, and recovery skips a marker.
data LogEntry { next_line: Size, content: Content }

pub fn Record.change(self) -> Change? {
  if @content is :change(change) { change } else { none }
}

pub fn Change.is_move(self) -> Bool { @source != no_relink or @along != no_relink }

pub fn Change.blocks_gained(self) -> Int { Int(@allocated != no_block) - Int(@freed != no_block) }

// Whether the change would write only where a link or a block's bits can be, and no link twice.
pub fn Change.fits(self, layout: Layout) -> Bool {
  [@link, @source, @along].all(link => link == no_relink or is_link(layout, link.at))
    and @link.at != @source.at
    and @link.at != @along.at
    and (@along == no_relink or @along.at != @source.at)
    and [@allocated, @freed].all(
      extent => extent == no_block or layout.has_block_lines(extent.first, extent.lines)
    )
}

pub fn Content.fits(self, layout: Layout) -> Bool {
  match self {
    :change(change) => change.fits(layout)
    :marker(Marker { log_line }) => log_line == no_line or layout.has_block_lines(log_line, 1)
  }
}

pub fn is_link(layout: Layout, at: Int) -> Bool {
  is_root = layout.roots_at <= at < layout.roots_at + layout.schema.roots.size * word_size
  at % word_size == 0 and (is_root or layout.has_block_lines(at / line_size, 1))
}

// It's never 0, so a line that's blank or has been voided is never taken for a record.
inline fn checksum(words: [u64; 8]) -> u64 {
  claim result != 0

  hash_seven_words(words) | 1
}

fn is_whole(words: [u64; 8]) -> Bool { words[checksum_word] == checksum(words) }

fn is_torn(words: [u64; 8]) -> Bool { words[checksum_word] != 0 and not is_whole(words) }

inline fn Record.encode(self) -> [u64; 8] {
  // A record reads back as it was written.
  claim is_whole(result), Record.decode(result) == self

  encode_line(@sequence, @content)
}

inline fn LogEntry.encode(self) -> [u64; 8] {
  claim is_whole(result), LogEntry.decode(result) == self

  encode_line(@next_line, @content)
}

inline fn encode_line(first_word: Size, content: Content) -> [u64; 8] {
  var words = [u64(first_word), 0, 0, 0, 0, 0, 0, 0]
  match content {
    :marker(marker) => words[2] = u64(marker.log_line)
    :change(change) if change.is_move() => {
      (words[1], words[2]) = (u64(change.link.at) + move_flag, u64(change.link.target))
      (words[3], words[4]) = (u64(change.source.at), u64(change.source.target))
      (words[5], words[6]) = (u64(change.along.at), u64(change.along.target))
    }
    :change(change) => {
      (words[1], words[2]) = (u64(change.link.at), u64(change.link.target))
      (words[3], words[4]) = (u64(change.allocated.first), u64(change.allocated.lines))
      (words[5], words[6]) = (u64(change.freed.first), u64(change.freed.lines))
    }
  }

  words[checksum_word] = checksum(words)
  words
}

fn Record.decode(words: [u64; 8]) -> Record? {
  Record { sequence: try Size.of(words[0]), content: try Content.decode(words) }
}

fn LogEntry.decode(words: [u64; 8]) -> LogEntry? {
  LogEntry { next_line: try Size.of(words[0]), content: try Content.decode(words) }
}

fn Content.decode(words: [u64; 8]) -> Content? {
  link = try Relink.decode(words[1] % move_flag, words[2])
  if link.at == no_link {
    if words[3..checksum_word].any(word => word != 0) { return none }
    return Content.marker(Marker { log_line: link.target })
  }

  if words[1] >= move_flag {
    source = try Relink.decode(words[3], words[4])
    along = try Relink.decode(words[5], words[6])
    return Content.change(Change { link, source, along })
  }

  allocated = Extent { first: try Size.of(words[3]), lines: try Size.of(words[4]) }
  freed = Extent { first: try Size.of(words[5]), lines: try Size.of(words[6]) }
  Content.change(Change { link, allocated, freed })
}

fn Relink.decode(at: u64, target: u64) -> Relink? {
  Relink { at: try Size.of(at), target: try Size.of(target) }
}
