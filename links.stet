// Finding a link by its name, and the block that it leads to.
part of blockpool

// `follow` starts loading this many lines of a block before it knows the block's size, and then
// what the fields in its first line lead to.
const lines_ahead = 6
const fields_ahead = (line_size - fields_offset) / word_size

// Returns the block that a link leads to, or none if it's empty.
pub fn Pool.follow(self, link: Link) -> Block? fails Refusal | Damaged | PowerLost {
  link_at = @locate(link)

  // The caller is likely to read the block, and then to follow or free what it owns.
  @prefetch_block(@region.word(link_at), lines_ahead)
  block = try @target_of(link_at)
  for field in 0..min(@layout.schema.fields.size, fields_ahead) {
    @prefetch_block(@region.word(field_at(block.first, field)), 1)
  }

  block
}

// Returns the offset of a link's word in the region.
inline fn Pool.locate(self, link: Link) -> Int {
  claim if succeeds { @region.has_power and redo.is_link(@layout, result) }

  @check_power()
  match link {
    :root(name) => @layout.roots_at + position_of(@layout.schema.roots, name) * word_size
    :field(owner, name) => {
      @check_is_live(owner)
      field_at(owner.first, position_of(@layout.schema.fields, name))
    }
  }
}

inline fn position_of(names: [Text], name: Str) -> Int {
  names.find_where(known => known == name) else fail Refusal.unknown_name(name)
}

// Starts loading the first lines of what a link leads to, and its bit. The link may be damaged.
inline fn Pool.prefetch_block(self, target: u64, lines: Size) {
  if target == 0 or target >= u64(@layout.line_count) { return }
  first = Size(target)
  for line in 0..lines { @region.bytes.prefetch((first + line) * line_size) }
  @region.bytes.prefetch(bitmap.byte_for(@layout, first))
}

// Without `inline` here and in what this calls, looking in a batch costs every caller some calls.
inline fn Pool.target_of(self, link_at: Int) -> Block? {
  target = @link_word(link_at)
  if target == 0 { return none }
  @block_at(Size.of(target) else fail Damaged.block) else fail Damaged.block
}

// It answers as if the open batch's changes had been made.
inline fn Pool.link_word(self, link_at: Int) -> u64 {
  if @pending is some(pending) and pending.changed_target(link_at) is some(target) {
    return u64(target)
  }

  @region.word(link_at)
}
