// A plain model of a pool, and the means to compare a real one with it. It uses only what a user
// of the package can.
import random { Rng }

import blockpool { Block, Link, Pool, Schema }

import ./helpers { new_pool, usual_schema }

const fields = usual_schema.fields

// Each note's text, by the links that lead to it, as in "notes/next/remarks".
pub type Notes = Map<Text, Text>

pub type Action = publish | push(Text) | replace | free | splice(Text) | move(Move)
pub data Move { destination: Text, along: Text? }
pub data Step { action: Action, path: Text, text: Text = "" }

// Unused names go between the two roots, and between the two fields, to set their links apart.
pub fn wide_schema(unused_names: Size) -> Schema {
  var schema = copy usual_schema
  for number in 0..unused_names {
    schema.roots.insert(1, "{number}")
    schema.fields.insert(1, "{number}")
  }

  schema
}

fn is_under(path: Str, top: Str) -> Bool { path == top or path.starts_with("{top}/") }

fn moved(notes: Notes, from: Str, to: Str) -> Notes {
  Map.of_pairs(notes.map((path, text) => {
    (if is_under(path, from) { to + path[from.size..] } else { copy path }, copy text)
  }))
}

// Returns the notes after a step, or none if the step has to be refused.
pub fn after(notes: Notes, step: Step) -> Notes? {
  path = step.path
  var next = copy notes
  match step.action {
    :publish => if notes.has(path) { return none }
    :replace => if not notes.has(path) { return none }
    :push(field) => next = moved(notes, path, "{path}/{field}")
    :free => {
      _ = try next.swap_remove(path)
      return if next.any((other, _) => is_under(other, path)) { none } else { next }
    }
    :splice(field) => {
      _ = try next.swap_remove(path)
      kept = "{path}/{field}"
      if next.any((other, _) => is_under(other, path) and not is_under(other, kept)) { return none }
      return moved(next, kept, path)
    }
    :move(move) => return after_move(notes, path, move)
  }

  next[path] = step.text
  next
}

// Whether the move asks for the note to be where it is.
pub fn stays(source: Str, move: Move) -> Bool {
  move.destination == source
    or (move.along is some(field) and move.destination == "{source}/{field}")
}

fn after_move(notes: Notes, source: Str, move: Move) -> Notes? {
  destination = move.destination
  if not notes.has(source) { return none }
  if stays(source, move) { return notes }
  field = move.along else {
    if notes.has(destination) or is_under(destination, source) { return none }
    return moved(notes, source, destination)
  }

  // The note is held aside while its list closes up, which may change the way to the destination.
  rest = "{source}/{field}"
  place = if destination.starts_with("{rest}/") {
    source + destination[rest.size..]
  } else if is_under(destination, source) {
    return none
  } else {
    copy destination
  }

  closed_up = moved(moved(notes, source, "held"), "held/{field}", source)
  moved(moved(closed_up, place, "held/{field}"), "held", place)
}

fn links_in(notes: Notes, roots: [Text] = usual_schema.roots) -> List<Text> {
  roots + notes.keys().flat_map(path => fields.map(field => "{path}/{field}"))
}

// Picks a step on a link that exists. It may be one that has to be refused.
pub fn random_step(
  edit rng: Rng,
  notes: Notes,
  max_size: Size,
  roots: [Text] = usual_schema.roots,
) -> Step {
  paths = if rng.chance(0.5) and not notes.is_empty() {
    notes.keys()
  } else {
    links_in(notes, roots)
  }

  field = fields[rng.below(fields.size)]
  actions: List<Action> = [:publish, :push(field), :replace, :free, :splice(field)]
  letter = Char(u8(rng.between('a', 'z')))
  text = "{letter}".repeat(rng.below(max_size + 1))
  Step { action: actions[rng.below(actions.size)], path: paths[rng.below(paths.size)], text }
}

// The same, but if `may_move` is set, half of the steps are moves.
pub fn random_change(edit rng: Rng, notes: Notes, max_size: Size, may_move: Bool) -> Step {
  step = random_step(edit rng, notes, max_size)
  if not may_move or rng.chance(0.5) { return step }
  moves = moves_in(notes)
  Step { action: :move(moves[rng.below(moves.size)]), path: step.path }
}

fn moves_in(notes: Notes) -> List<Move> {
  ways: List<Text?> = [none, "next", "remarks"]
  links_in(notes).flat_map(destination => ways.map(along => Move { destination, along }))
}

pub fn link_at(pool: Pool, path: Str) -> Link {
  from path

  (owner_path, name) = path.cut_last('/')
  field = name else return :root(path)
  owner = pool.follow(link_at(pool, owner_path)) else panic("no note is at {owner_path}")
  :field(owner, field)
}

pub fn perform(edit pool: Pool, step: Step) {
  link = link_at(pool, step.path)
  match step.action {
    :free => pool.free(link)
    :splice(field) => pool.free(link, keeping: field)
    :move(move) => pool.move(link, link_at(pool, move.destination), along: move.along)
    :publish | :push(_) | :replace => {
      reservation = pool.reserve(step.text.size)
      pool.fill(reservation, step.text)
      _ = pool.publish(take reservation, link, placement_for(step.action))
    }
  }
}

pub fn placement_for(action: Action) -> blockpool.Placement {
  match action {
    :publish => :into_empty
    :push(field) => :before(field)
    :replace => :replacing
    :free | :splice(_) | :move(_) => panic("the step isn't a publication")
  }
}

// Returns what the links lead to. It also checks that this is exactly what's allocated: that no
// block is linked twice, and that all the other space is free.
pub fn linked_notes(pool: Pool, capacity: Int) -> Notes {
  var notes = Notes(), seen = List<Block>(), paths = copy pool.schema().roots
  while paths.pop() is some(path) {
    block = pool.follow(link_at(pool, path)) else continue
    expect not seen.has(block)
    seen.push(block)
    notes[path] = pool.read(block).utf8_lossy()
    for field in fields { paths.push("{path}/{field}") }
  }

  expect pool.block_count == notes.size
  expect pool.free_bytes() == capacity - notes.values().sum(text => footprint(pool, text))
  notes
}

// A block has 16 bytes of header and 8 for each field, and takes whole lines.
pub fn footprint(pool: Pool, text: Str) -> Int {
  (16 + 8 * pool.schema().fields.size + text.size).round_up(64)
}

test "a pool agrees with the model, and flushes little" (seed: u32, may_move: Bool) {
  var rng = random.new(seed), pool = new_pool(1 << 17), notes = Notes()
  capacity = pool.free_bytes()
  for _ in 0..40 {
    step = random_change(edit rng, notes, 3000, may_move)
    flushes = pool.region.flushes
    fences = pool.region.fences
    if after(notes, step) is some(next) {
      perform(edit pool, step)
      notes = next
      (most_flushes, wanted_fences) = match step.action {
        :move(move) if stays(step.path, move) => (0, 0)
        :free | :splice(_) | :move(_) => (4, 1)
        :publish | :push(_) => (footprint(pool, step.text) / 64 + 4, 2)
        :replace => (footprint(pool, step.text) / 64 + 6, 2)
      }

      expect pool.region.flushes - flushes <= most_flushes
      expect pool.region.fences - fences == wanted_fences
    } else {
      expect perform(edit pool, step) fails blockpool.Refusal(_)
      expect pool.region.flushes == flushes
    }

    expect linked_notes(pool, capacity) == notes
  }
}

test "every move between any two links agrees with the model" (seed: u32) {
  set_time_limit(120s)
  var rng = random.new(seed), pool = new_pool(1024), notes = Notes()
  capacity = pool.free_bytes()
  for number in 0..6 {
    empty = links_in(notes).filter(link => not notes.has(link))
    step = Step { action: :publish, path: empty[rng.below(empty.size)], text: "{number}" }
    perform(edit pool, step)
    notes[step.path] = step.text
  }

  for path in notes.keys() {
    for move in moves_in(notes) {
      var trial = copy pool
      step = Step { action: :move(move), path }
      wanted = after(notes, step)
      expect (perform(edit trial, step) succeeds) == (wanted is not none)
      expect linked_notes(trial, capacity) == (wanted else notes)
      if (wanted else notes) == notes { expect trial.region.bytes == pool.region.bytes }
    }
  }
}
