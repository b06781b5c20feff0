// Where everything is in a region, and how a region is formatted. Numbers are little-endian.
//
//   line 0       the header: a signature, a checksum, the region's size and the schema's size
//   lines 1, 2   the two redo records
//   then         the schema, the root links, the bitmap and the blocks, each starting on a line
import cursor
import xxh

import ./memory { line_size, word_size }
import ./region { PowerLost, Region }

const signature: u64 = 0x3130_4c4f_4f50_4b42  // "BKPOOL01"
const checksum_at = 8
const region_size_at = 16
const schema_size_at = 24
const schema_at = 3 * line_size

pub const first_record_line = 1

// The bitmap has two bits for each of the region's lines.
pub const lines_per_bitmap_line = memory.bits_per_line / 2

// The names of a pool's links. The pool has one link for each root, and every block has one for
// each field.
pub data Schema { roots: List<Text>, fields: List<Text> }

pub type FormatError = region_too_small | repeated_name(Text)

pub FormatError is Shown {
  fn text(self) -> Text {
    match self {
      :region_too_small => "the region has no room for any block"
      :repeated_name(name) => "the schema has the name {name} twice"
    }
  }
}

// The region doesn't hold a pool, or a crash interrupted its formatting.
pub data NotFormatted {}

pub NotFormatted is Shown {
  fn text(self) -> Text { "the region doesn't hold a pool" }
}

// The region holds something that neither this package nor a crash could have left there.
pub type Damaged = header | record | bitmap | block

pub Damaged is Shown {
  fn text(self) -> Text { "the pool has a damaged {@name}" }
}

pub type Layout {
  pub readonly schema: Schema,
  pub readonly roots_at: Size,
  pub readonly bitmap_line: Size,
  pub readonly first_block_line: Size,
  pub readonly line_count: Size,
}
  // The areas come in order, and the bitmap has room for every line.
  claim schema_at <= @roots_at, @roots_at % line_size == 0
  claim @roots_at + @schema.roots.size * word_size <= @bitmap_line * line_size
  claim (@first_block_line - @bitmap_line) * lines_per_bitmap_line >= @line_count
  claim @first_block_line < @line_count

// Whether there's at least one of these lines, and they're all in the area for blocks.
pub fn Layout.has_block_lines(self, first: Int, lines: Int) -> Bool {
  @first_block_line <= first < @line_count and 1 <= lines <= @line_count - first
}

fn lay_out(take schema: Schema, schema_size: Size, region_size: Size) -> Layout? {
  claim if result is some(layout) {
    schema_at + schema_size <= layout.roots_at and layout.line_count * line_size <= region_size
  }

  line_count = region_size / line_size
  roots_at = (schema_at + schema_size).round_up(line_size)
  bitmap_line = (roots_at + schema.roots.size * word_size).ceil_div(line_size)
  first_block_line = bitmap_line + line_count.ceil_div(lines_per_bitmap_line)
  if first_block_line >= line_count { return none }
  Layout { schema, roots_at, bitmap_line, first_block_line, line_count }
}

// Makes the region an empty pool, whatever it held. A crash leaves the old contents, a region that
// isn't formatted, or the new pool.
pub fn format(edit region: Region, schema: Schema) fails FormatError | PowerLost {
  claim if succeeds { region.has_fenced(old region) }

  if (repeated(schema.roots) else repeated(schema.fields)) is some(name) {
    fail FormatError.repeated_name(name)
  }

  names = encode_schema(schema)
  layout = lay_out(schema, names.size, region.bytes.size) else fail FormatError.region_too_small

  var metadata = List.filled(layout.first_block_line * line_size, u8(0))
  metadata.store_le64(region_size_at, u64(region.bytes.size))
  metadata.store_le64(schema_size_at, u64(names.size))
  metadata.store_le64(checksum_at, header_checksum(region.bytes.size, names))
  metadata[schema_at..schema_at + names.size].copy_from(names)

  // The signature is removed first and written last, so that it never vouches for half a pool.
  save_signature(edit region, 0)
  region.store(0, metadata)
  region.flush(0, layout.first_block_line)
  spec had_power = region.has_power
  region.fence()
  prove had_power  // Power doesn't come back, so the flush did happen.
  save_signature(edit region, signature)
}

fn save_signature(edit region: Region, value: u64) {
  claim if succeeds {
    region.has_fenced(old region) and region.stays_flushed(old region) and region.has_power
  }

  region.store_word(0, value)
  region.flush(0)
  region.fence()
}

// Reads the header and the schema, which never change after formatting.
pub fn Layout.read(image: [u8]) -> Layout fails NotFormatted | Damaged {
  claim if succeeds { result.line_count * line_size <= image.size }

  if image.le64(0) != signature { fail NotFormatted {} }
  read_header(image) else fail Damaged.header
}

fn read_header(image: [u8]) -> Layout? {
  if image.le_i64(region_size_at) != image.size { return none }
  schema_size = try Size.of(try image.le_i64(schema_size_at))
  names = try image.slice(schema_at, schema_at + schema_size)
  if image.le64(checksum_at) != header_checksum(image.size, names) { return none }
  schema = decode_schema(names) catch _ { return none }
  lay_out(schema, schema_size, image.size)
}

fn header_checksum(region_size: Size, names: [u8]) -> u64 { xxh.xxh64(names, u64(region_size)) }

fn repeated(names: [Text]) -> Text? {
  var seen = Set<Text>()
  for name in names {
    if seen.has(name) { return name }
    seen.add(name)
  }

  none
}

// The number of roots, and then all the names, each after its length.
fn encode_schema(schema: Schema) -> List<u8> {
  var out = List<u8>()
  out.put_le64(u64(schema.roots.size))
  for name in schema.roots + schema.fields { cursor.put_length_prefixed(edit out, name) }
  out
}

fn decode_schema(encoded: [u8]) -> Schema {
  var input = cursor.new(encoded), schema = Schema { roots: [], fields: [] }
  root_count = input.le64()
  while not input.is_at_end() {
    decreases input.remaining()

    name = input.length_prefixed().utf8() else fail Damaged.header
    if u64(schema.roots.size) < root_count {
      schema.roots.push(name)
    } else {
      schema.fields.push(name)
    }
  }

  schema
}

pub spec fn describes(image: [u8], layout: Layout) -> Bool {
  Layout.read(image) returns found and identical(found, layout)
}

// The layout depends only on the header and the schema.
pub proof fn same_layout(a: [u8], b: [u8], layout: Layout) {
  require describes(a, layout)
  require has_same_header(a, b, layout)

  claim describes(b, layout)
}

pub spec fn has_same_header(a: [u8], b: [u8], layout: Layout) -> Bool {
  a.size == b.size and every at in 0..a.size {
    if at < line_size or schema_at <= at < layout.roots_at { a[at] == b[at] }
  }
}
