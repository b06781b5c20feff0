// The changes of a batch that's still open. They live only in ordinary memory, so a crash loses
// them all. A pool looks here first, and then in its region, to answer as if they had been made.
import ./free_space { Extent }
import ./redo { Change, Relink, no_block, no_link }

pub type Pending {
  pub readonly changes: List<Change> = [],
  targets: Map<Int, Size> = Map(),   // What each link that has changed leads to, by its offset.
  blocks: Map<Int, Extent> = Map(),  // By their first lines. One that's been freed is `no_block`.
}
  claim every first: Int {
    if @blocks.get(first) is some(block) and block != no_block {
      block.first == first and any change in @changes { change.allocated == block }
    }
  }
  claim every change in @changes {
    change.freed == no_block or @blocks.get(change.freed.first) == no_block
  }

pub fn Pending.new() -> Pending { Pending {} }

pub fn Pending.add(edit self, change: Change) {
  proved require change.allocated == no_block or every earlier in @changes {
    earlier.freed.first != change.allocated.first or earlier.freed == no_block
  }

  // Lookups show the change from now on, and nothing else about them changes.
  claim @changes == old @changes + [change]
  claim every at: Int {
    @changed_target(at)
      == if at != no_link and at == change.along.at {
        change.along.target
      } else if at != no_link and at == change.source.at {
        change.source.target
      } else if at == change.link.at {
        change.link.target
      } else {
        (old self).changed_target(at)
      }
  }

  @changes.push(change)
  set_target(edit @targets, change.link)
  set_target(edit @targets, change.source)
  set_target(edit @targets, change.along)
  if change.allocated != no_block { @blocks[change.allocated.first] = change.allocated }
  if change.freed != no_block { @blocks[change.freed.first] = no_block }
}

inline fn set_target(edit targets: Map<Int, Size>, link: Relink) {
  if link.at != no_link { targets[link.at] = link.target }
}

// Returns the first line of what a link now leads to, or none if the batch hasn't changed it.
pub fn Pending.changed_target(self, link_at: Int) -> Size? { @targets.get(link_at) }

// Returns the block that now starts at a line, or none if the batch hasn't changed that.
pub fn Pending.changed_block(self, first: Int) -> Extent? { @blocks.get(first) }
