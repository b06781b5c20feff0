// What a redo record says, and how that's written in a line.
part of redo

// A record's line has seven words, and then a checksum that shows whether it was written whole.
const checksum_word = 7
const checksum_at = checksum_word * word_size

// A move's record has two more links where others have their blocks. This bit of its second word
// says so, and no offset is large enough to have it.
const move_flag: u64 = 1 << 63

// Stands for no block, in a link or a record. Line 0 is the header.
pub const no_block = Extent { first: 0, lines: 0 }

// Stands for no link. A record that has none is a marker, which changes nothing but the numbering.
pub const no_link = 0

// A link's offset, and the first line of the block that it will lead to.
pub data Relink { at: Size, target: Size }

pub const no_relink = Relink { at: no_link, target: 0 }

pub data Record {
  sequence: Size,  // Counts the records since the region was formatted, from 1.
  link_at: Size,
  target: Size,  // The first line of the block that the link will lead to.
  allocated: Extent = no_block,
  freed: Extent = no_block,

  // The other links that a move changes.
  second: Relink = no_relink,
  third: Relink = no_relink,
}
  where (second == no_relink and third == no_relink)
    or (allocated == no_block and freed == no_block)

pub fn Record.is_move(self) -> Bool { @second != no_relink or @third != no_relink }

pub fn Record.blocks_gained(self) -> Int { Int(@allocated != no_block) - Int(@freed != no_block) }

// Whether the record would write only where a link or a block's bits can be, and no link twice.
pub fn Record.fits(self, layout: Layout) -> Bool {
  if @link_at == no_link {
    return @allocated == no_block
      and @freed == no_block
      and not @is_move()
      and (@target == 0 or layout.has_block_lines(@target, 1))
  }

  is_link(layout, @link_at)
    and (@second == no_relink or (is_link(layout, @second.at) and @second.at != @link_at))
    and (@third == no_relink
      or (is_link(layout, @third.at) and @third.at != @link_at and @third.at != @second.at))
    and [@allocated, @freed].all(
      extent => extent == no_block or layout.has_block_lines(extent.first, extent.lines)
    )
}

pub fn is_link(layout: Layout, at: Int) -> Bool {
  is_root = layout.roots_at <= at < layout.roots_at + layout.schema.roots.size * word_size
  at % word_size == 0 and (is_root or layout.has_block_lines(at / line_size, 1))
}

// It's never 0, so a line that's blank or has been voided is never taken for a record.
inline fn checksum(words: [u64; 8]) -> u64 {
  claim result != 0

  hash_seven_words(words) | 1
}

fn is_whole(words: [u64; 8]) -> Bool { words[checksum_word] == checksum(words) }

fn is_torn(words: [u64; 8]) -> Bool { words[checksum_word] != 0 and not is_whole(words) }

inline fn encode(record: Record) -> [u64; 8] {
  // A record reads back as it was written.
  claim is_whole(result), decode(result) == record

  var words = [
    u64(record.sequence),
    u64(record.link_at),
    u64(record.target),
    u64(record.allocated.first),
    u64(record.allocated.lines),
    u64(record.freed.first),
    u64(record.freed.lines),
    0,
  ]

  if record.is_move() {
    words[1] += move_flag
    (words[3], words[4]) = (u64(record.second.at), u64(record.second.target))
    (words[5], words[6]) = (u64(record.third.at), u64(record.third.target))
  }

  words[checksum_word] = checksum(words)
  words
}

fn decode(words: [u64; 8]) -> Record? {
  if words[1] >= move_flag {
    return Record {
      sequence: try Size.of(words[0]),
      link_at: try Size.of(words[1] - move_flag),
      target: try Size.of(words[2]),
      second: Relink { at: try Size.of(words[3]), target: try Size.of(words[4]) },
      third: Relink { at: try Size.of(words[5]), target: try Size.of(words[6]) },
    }
  }

  Record {
    sequence: try Size.of(words[0]),
    link_at: try Size.of(words[1]),
    target: try Size.of(words[2]),
    allocated: Extent { first: try Size.of(words[3]), lines: try Size.of(words[4]) },
    freed: Extent { first: try Size.of(words[5]), lines: try Size.of(words[6]) },
  }
}
