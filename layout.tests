const notebook = Schema { roots: ["notes"], fields: ["next", "remarks"] }

fn formatted(size: Size, schema: Schema) -> Region {
  var region = Region.new(size)
  format(edit region, schema)
  region.after_crash(:lose_all)
}

test "any schema without a repeat reads back" (roots: List<Text>, fields: List<Text>) {
  schema = Schema { roots: Set.of(roots).keys(), fields: Set.of(fields).keys() }
  expect Layout.read(formatted(1 << 16, schema).bytes).schema == schema
}

test "a repeated name is refused" {
  expect formatted(4096, Schema { roots: ["a", "a"], fields: [] }) fails :repeated_name("a")
  expect formatted(4096, Schema { roots: [], fields: ["b", "c", "b"] }) fails :repeated_name("b")
}

test "the smallest pool has one line for blocks" {
  expect formatted(each(0, 7, 447), notebook) fails :region_too_small
  layout = Layout.read(formatted(each(448, 511), notebook).bytes)
  expect layout.first_block_line == 6 and layout.line_count == 7
}

test "a blank region isn't formatted" {
  expect Layout.read(Region.new(each(0, 4096)).bytes) fails NotFormatted {}
}

test "a changed header, a changed name or a changed size is noticed" {
  var image = copy formatted(1024, notebook).bytes
  expect Layout.read(image[..each(8, 40, 960)]) fails Damaged.header
  image[
    each(checksum_at, region_size_at, schema_size_at, schema_size_at + 7, schema_at + 9)
  ] ^= 0x80
  expect Layout.read(image) fails Damaged.header
}

test "a crash in formatting leaves the old pool, no pool or the new one" {
  other = Schema { roots: ["drafts", "results"], fields: [] }
  var region = formatted(1024, notebook)
  region.store_word(Layout.read(region.bytes).roots_at, 9)
  region = region.after_crash(:keep_all)
  before = copy region.bytes

  region.cut_power_after(each(0..9))
  expect format(edit region, other) fails PowerLost {}
  for seed in 0..40 {
    image = region.after_crash(:tear(seed)).bytes
    expect image.le64(0) == 0 or image == before or image == formatted(1024, other).bytes
  }
}
