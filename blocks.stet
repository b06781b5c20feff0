// A block's header, where its fields and data are, and how a published block is read.
part of blockpool

// A block begins with the size of its data and the number of the change or the batch that
// published it. Then comes a word for each link field, and then the data.
const size_offset = 0
const sequence_offset = word_size
const fields_offset = 2 * word_size

fn field_at(first_line: Int, field: Int) -> Int {
  first_line * line_size + fields_offset + field * word_size
}

fn Pool.data_offset(self) -> Int { fields_offset + @layout.schema.fields.size * word_size }

fn Pool.extent_of(self, first: Int, size: Size) -> Extent {
  Extent { first, lines: @lines_for(size) }
}

fn Pool.lines_for(self, size: Size) -> Size {
  claim (result - 1) * line_size < @data_offset() + size <= result * line_size

  (@data_offset() + size).ceil_div(line_size)
}

// Returns one of the words before a new block's data. `link_word` reads a link that it inherits.
inline fn Plan.header_word(self, draft: Draft, position: Int, link_word: fn(Int) -> u64) -> u64 {
  offset = position * word_size
  if offset == size_offset { return u64(draft.size) }
  if offset == sequence_offset { return u64(@sequence) }
  field = position - fields_offset / word_size
  if @change.freed != no_block { return link_word(field_at(@change.freed.first, field)) }
  if @pushed_to == field { link_word(@change.link.at) } else { 0 }
}

// Returns a block's data, straight from the region.
pub fn Pool.read(self, block: Block) -> [u8] fails Refusal | PowerLost {
  @check_power()
  @check_is_live(block)
  at = block.first * line_size + @data_offset()
  @region.bytes[at..at + block.size]
}

inline fn Pool.check_is_live(self, block: Block) {
  if @block_at(block.first) != block { fail Refusal.freed_block }
}

// Returns the block that starts at a line, if there is one and its header is plausible.
inline fn Pool.block_at(self, first: Size) -> Block? {
  if not @layout.has_block_lines(first, 1) or not @starts_block(first) { return none }
  size = try Size.of(@region.word(first * line_size + size_offset))
  if not @layout.has_block_lines(first, @lines_for(size)) { return none }
  Block { first, sequence: @region.word(first * line_size + sequence_offset), size }
}

// These two answer as if the open batch's changes had been made.
inline fn Pool.starts_block(self, line: Size) -> Bool {
  if @pending is some(pending) and pending.changed_block(line) is some(block) {
    return block != no_block
  }

  bitmap.starts_block(@region.bytes, @layout, line)
}

inline fn Pool.is_block(self, extent: Extent) -> Bool {
  if @pending is some(pending) and pending.changed_block(extent.first) is some(block) {
    return block == extent
  }

  bitmap.is_block(@bitmap(), extent)
}

fn Pool.bitmap(self) -> [u8] { bitmap.bitmap_of(@region.bytes, @layout) }
