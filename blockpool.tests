const notes = Link.root("notes")

fn new_pool(size: Size = 4096) -> Pool {
  var region = Region.new(size)
  format(edit region, Schema { roots: ["notes", "drafts"], fields: ["next", "remarks"] })
  Pool.open(region)
}

fn Pool.filled(edit self, text: Str) -> Reservation {
  reservation = @reserve(text.size)
  @fill(reservation, text)
  reservation
}

fn Pool.add(edit self, link: Link, text: Str) -> Block { @publish(@filled(text), link) }

fn Pool.reserve_and_cancel(edit self, size: Size) { @cancel(@reserve(size)) }

fn Pool.text_at(self, link: Link) -> Text? { @read(try @follow(link)).utf8_lossy() }

fn Pool.restarted(self) -> Pool { Pool.open(@region.after_crash(:lose_all)) }

test "published notes survive a crash, and so do their handles" {
  var pool = new_pool()
  first = pool.add(notes, "Boil the sample")
  _ = pool.add(:field(first, "remarks"), "Too hot")

  reopened = pool.restarted()
  expect reopened.follow(notes) == first and reopened.read(first) == "Boil the sample".bytes
  expect reopened.text_at(:field(first, "remarks")) == "Too hot"
  expect reopened.follow(:field(first, "next")) is none and reopened.follow(:root("drafts")) is none
  expect reopened.block_count == 2 and reopened.free_bytes() == pool.free_bytes()
  expect reopened.schema().fields == ["next", "remarks"]
}

test "a block can be filled in pieces" {
  var pool = new_pool()
  reservation = pool.reserve(5)
  pool.fill(reservation, "he")
  left = pool.unfilled(reservation)
  pool.fill(reservation, "llo")
  _ = pool.publish(take reservation, notes)
  expect left == 3 and pool.text_at(notes) == "hello"
}

test "a block can have no data, or take all of the space" {
  var pool = new_pool()
  all = pool.free_bytes() - pool.data_offset()
  expect pool.add(notes, "x".repeat(all + 1)) fails :out_of_space
  expect pool.reserve_and_cancel(1 << 56) fails :out_of_space

  text = "x".repeat(each(0, all))
  _ = pool.add(notes, text)
  expect pool.restarted().text_at(notes) == text
}

test "a reservation returns to free space if it's canceled, or at a crash" {
  var pool = new_pool()
  all = pool.free_bytes()
  reservation = pool.filled("Never published")
  held = pool.free_bytes()
  crashed = pool.region.after_crash(each(Crash.lose_all, Crash.keep_all))
  pool.cancel(take reservation)
  expect held == all - 64 and pool.free_bytes() == all and Pool.open(crashed).free_bytes() == all
}

test "a refused publication cancels its reservation" {
  var pool = new_pool()
  first = pool.add(notes, "First")
  before = pool.free_bytes()
  expect pool.add(notes, "Second") fails :occupied_link
  expect pool.add(:root("next"), "Second") fails :unknown_name("next")
  expect pool.add(:field(first, "notes"), "Second") fails :unknown_name("notes")
  expect pool.publish(pool.reserve(1), :root("drafts")) fails :not_filled
  expect pool.free_bytes() == before and pool.restarted().block_count == 1
}

test "every call fails once the power is off" {
  var pool = new_pool()
  first = pool.add(notes, "First")
  pool.cut_power_after(0)
  expect pool.add(:root("drafts"), "Second") fails PowerLost {}
  expect pool.follow(notes) fails PowerLost {}
  expect pool.read(first) fails PowerLost {}
  expect pool.free(notes) fails PowerLost {}
  expect pool.reserve_and_cancel(1) fails PowerLost {}
  expect Pool.open(pool.region) fails PowerLost {}
}

test "a change succeeds, and is durable, just if the power lasts through its last fence" {
  var pool = new_pool()
  _ = pool.add(notes, "Old")
  (wanted, fences) = each((some(copy "New"), 2), (none, 1))
  var unnoticed_cuts = 0
  for steps in 0..25 {
    var trial = copy pool
    trial.cut_power_after(steps)
    has_returned = {
      if wanted is some(text) {
        _ = trial.publish(trial.filled(text), notes, :replacing)
      } else {
        trial.free(notes)
      }

      true
    } catch PowerLost(_) {
      false
    }

    expect has_returned == (trial.region.fences == pool.region.fences + fences)
    expect trial.restarted().text_at(notes) == if has_returned { wanted } else { "Old" }
    if has_returned and not trial.region.has_power {
      unnoticed_cuts += 1
      expect trial.follow(notes) fails PowerLost {}
    }
  }

  expect unnoticed_cuts > 0
}

test "opening doesn't look at the notes" {
  var pool = new_pool()
  first = pool.add(notes, "First")
  _ = pool.add(:field(first, "next"), "Second".repeat(40))

  var image = copy pool.region.bytes
  image[pool.layout.first_block_line * line_size..].fill(0xff)
  reopened = Pool.open(Region.from_bytes(image))
  expect reopened.block_count == 2 and reopened.free_bytes() == pool.free_bytes()
  expect reopened.follow(notes) fails Damaged.block
}

test "a pool that can't be reopened keeps its bytes, with the power off" {
  var pool = new_pool()
  first = pool.add(notes, "First")
  at = each(0, word_size, pool.layout.bitmap_line * line_size)
  pool.region.store_word(at, pool.region.word(at) ^ 1)
  var damaged = copy pool.region.bytes
  for _ in 0..2 {
    expect reopen(edit pool, :keep_all) fails NotFormatted(_) | Damaged(_)
    expect pool.read(first) fails PowerLost {}
    expect pool.reserve_and_cancel(1) fails PowerLost {}
    expect pool.region.bytes == damaged
  }

  damaged[at] ^= 1
  expect Pool.open(Region.from_bytes(damaged)).text_at(notes) == "First"
}

test "a free survives a crash, and its space can be used again" {
  var pool = new_pool()
  all = pool.free_bytes()
  _ = pool.add(notes, "x".repeat(all - pool.data_offset()))
  pool.free(notes)
  expect pool.free(notes) fails :empty_link

  pool = each(copy pool, pool.restarted())
  expect pool.follow(notes) is none and pool.free_bytes() == all and pool.block_count == 0
  expect pool.add(notes, "y".repeat(all - pool.data_offset())) succeeds
}

test "a block that owns others is freed only if they keep a link" {
  var pool = new_pool()
  first = pool.add(notes, "First")
  second = pool.add(:field(first, "next"), "Second")
  _ = pool.add(:field(first, "remarks"), "Remark")
  expect pool.free(notes) fails :owns_blocks
  expect pool.free(notes, keeping: "next") fails :owns_blocks
  expect pool.free(notes, keeping: "nxt") fails :unknown_name("nxt")

  pool.free(:field(first, "remarks"), keeping: "next")
  pool.free(notes, keeping: "next")
  expect pool.restarted().follow(notes) == second and pool.block_count == 1
}

test "a freed block isn't mistaken for the one that takes its place" {
  var pool = new_pool()
  freed = pool.add(notes, "Old")
  pool.free(notes)
  expect pool.read(freed) fails :freed_block
  expect pool.add(:field(freed, "next"), "Orphan") fails :freed_block

  pool = each(copy pool, pool.restarted())
  expect pool.add(notes, "New").first == freed.first
  expect pool.read(freed) fails :freed_block
  expect pool.follow(:field(freed, "next")) fails :freed_block
}

test "an old record's link can't spoil a block that has reused its lines" {
  var pool = new_pool()
  _ = pool.add(:root("drafts"), "Takes the first line")
  owner = pool.add(notes, "Owner")
  _ = pool.add(:field(owner, "next"), "Owned")
  pool.free(:root("drafts"))
  pool.free(:field(owner, "next"))
  pool.free(notes)

  text = "x".repeat(150)
  expect pool.add(notes, text).first == owner.first - 1
  expect pool.restarted().text_at(notes) == text
}

test "a block with a damaged size doesn't free its neighbor" {
  var pool = new_pool()
  first = pool.add(notes, "First")
  _ = pool.add(:root("drafts"), "Neighbor")
  pool.region.store_word(first.first * line_size + size_offset, 64)
  expect pool.free(notes) fails Damaged.block
}

test "a block can be published at the head of a list, or in its middle" {
  var pool = new_pool()
  _ = pool.publish(pool.filled("C"), notes, :before("next"))
  a = pool.publish(pool.filled("A"), notes, :before("next"))
  b = pool.publish(pool.filled("B"), :field(a, "next"), :before("next"))
  expect pool.publish(pool.filled("D"), notes, :before("nxt")) fails :unknown_name("nxt")

  reopened = pool.restarted()
  expect reopened.text_at(notes) == "A" and reopened.text_at(:field(a, "next")) == "B"
  expect reopened.text_at(:field(b, "next")) == "C" and reopened.block_count == 3
  expect reopened.follow(:field(b, "remarks")) is none
}

test "a replacement frees the old block, and takes over what it owned" {
  var pool = new_pool()
  expect pool.publish(pool.filled("Nothing there"), notes, :replacing) fails :empty_link
  draft = pool.add(notes, "Draft".repeat(50))
  remark = pool.add(:field(draft, "remarks"), "Too long")
  final = pool.publish(pool.filled("Final"), notes, :replacing)

  pool = each(copy pool, pool.restarted())
  expect pool.text_at(notes) == "Final" and pool.follow(:field(final, "remarks")) == remark
  expect pool.read(draft) fails :freed_block
  expect pool.block_count == 2 and pool.free_bytes() == new_pool().free_bytes() - 2 * 64
}

test "reservations that come and go keep their own sizes, and reuse their slots" {
  var pool = new_pool(), held = List<Reservation>(), sizes = List<Int>()
  for size in 0..20 {
    held.push(pool.reserve(size) catch _ { panic("the test has left room") })
    if held.size < 3 { continue }
    middle = held.remove(1)
    sizes.push(pool.unfilled(middle))
    pool.cancel(take middle)
  }

  left = held.map(reservation => pool.unfilled(reservation))
  for reservation in take held { pool.cancel(take reservation) }
  expect sizes == List.filled_by(18, i => i + 1) and left == [0, 19]
  expect pool.drafts.size == 3 and pool.free_bytes() == new_pool().free_bytes()
}

test "notes from before and after a crash survive a large region's switch to huge pages" {
  set_time_limit(120s)
  var pool = new_pool(65 << 20)
  long = "x".repeat(1 << 20)
  first = pool.add(notes, long)
  pool = pool.restarted()
  second = pool.add(:field(first, "next"), long + long[..100_000])

  // This is the furthest note. It has no data, so only its publication writes there.
  _ = pool.add(:field(second, "next"), "")
  if each(false, true) { pool = pool.restarted() }
  expect pool.region.has_small_pages

  // Rewriting the first note flushes enough lines for the move, and goes no further.
  for _ in 0..4 {
    pool.free(notes, keeping: "next")
    _ = pool.publish(pool.filled(long), notes, :before("next"))
  }

  expect not pool.region.has_small_pages
  pool = pool.restarted()
  expect pool.text_at(notes) == long and pool.read(second) == (long + long[..100_000]).bytes
  expect pool.text_at(:field(second, "next")) == "" and pool.block_count == 3
  expect pool.follow(:field(second, "next"))?.sequence == 3
}
