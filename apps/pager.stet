// An application's disk, and its own record of which blocks are in which of its pages. The kernel
// knows nothing of either. A loaded block's count isn't kept here, since it's in the page itself.

import sorted { SortedMap, SortedSet }
import ../lender { Unit }
import ./holdings { Purpose }

// The number of a block on the application's own disk.
pub type Block = u32

// Which block has to leave when a page is needed.
pub type Policy = least_recently_used | most_recently_used | first_loaded

// A page that has a block in it.
pub data Frame {
  page: Unit,
  block: Block,
  purpose: Purpose,
  rank: Int,          // The policy chooses the lowest.
  updates: Size = 0,  // Since it was loaded or written back, so they're only in the page.
}

type Queue = SortedMap<Int, Block>

pub type Pager {
  policy: Policy,
  disk: Map<Block, u64> = Map(),  // It only lists the blocks that have been written back.
  frames: Map<Block, Frame> = Map(),
  blocks: Map<Unit, Block> = Map(),
  essential: Queue = SortedMap.new(),  // These two have the blocks in such pages, by rank.
  spare: Queue = SortedMap.new(),
  updated: SortedSet<Block> = SortedSet.new(),
  uses: Size = 0,
}
  claim every block, frame in @frames { frame.block == block }

  // Nothing else makes an update or loses one, and only a write-back changes the disk.
  claim every pub method except [update, lose] {
    every block: Block { @kept(block) == (old self).kept(block) }
  }

  claim every pub method except [write_back] { identical(@disk, old @disk) }

// A block's updates that are on disk, and those that are only in its page.
spec fn Pager.kept(self, block: Block) -> Int {
  @on_disk(block) + (@frames.get(block)?.updates else 0)
}

pub fn Pager.new(policy: Policy) -> Pager {
  claim every block: Block { result.kept(block) == 0 }

  Pager { policy }
}

// Counts the pages that have blocks in them.
pub fn Pager.count(self, purpose: Purpose) -> Size { @queue(purpose).size }

pub fn Pager.page_of(self, block: Block) -> Unit? { @frames.get(block)?.page }

pub fn Pager.on_disk(self, block: Block) -> u64 { @disk.get(block) else 0 }

// Returns the policy's choice among the pages for one purpose.
pub fn Pager.choice_for(self, purpose: Purpose) -> Frame? {
  @frames[(try @queue(purpose).first()).value]
}

// Returns the policy's choice among all the pages.
pub fn Pager.choice(self) -> Frame? {
  essential = @choice_for(:essential) else return @choice_for(:spare)
  if @choice_for(:spare) is some(spare) and spare.rank < essential.rank { spare } else { essential }
}

pub fn Pager.lowest_updated(self) -> Frame? { @frames[try @updated.first()] }

pub fn Pager.load(edit self, block: Block, page: Unit, purpose: Purpose) {
  require not @frames.has(block), not @blocks.has(page)

  rank = @next_rank()
  @frames[block] = Frame { page, block, purpose, rank }
  @blocks[page] = block
  _ = @queue(purpose).put(rank, block)
}

// Records a use of a block that's in a page.
pub fn Pager.touch(edit self, block: Block) {
  if @policy is :first_loaded { return }
  rank = @next_rank()
  purpose = @frames[block].purpose
  _ = @queue(purpose).remove(replace(edit @frames[block].rank, rank))
  _ = @queue(purpose).put(rank, block)
}

// Records that a block's page has had 1 added to it.
pub fn Pager.update(edit self, block: Block) {
  claim every other: Block { @kept(other) == (old self).kept(other) + Int(other == block) }

  if @frames[block].updates == 0 { _ = @updated.add(block) }
  @frames[block].updates += 1
}

// Puts on disk the count that was read from a block's page.
pub fn Pager.write_back(edit self, block: Block, count: u64) {
  require @frames.has(block), count == @on_disk(block) + u64(@frames[block].updates)
  claim @on_disk(block) == (old self).kept(block)

  @disk[block] = count
  @frames[block].updates = 0
  _ = @updated.remove(block)
}

// Forgets the block that's in a page, which has to have been written back. Returns what the page is
// for, or none if it's empty.
pub fn Pager.unload(edit self, page: Unit) -> Purpose? {
  frame = try @lose(page)
  if frame.updates > 0 {
    panic("an updated block is written back before it leaves its page")
  }

  frame.purpose
}

// Forgets the block that's in a page, along with its updates. Returns none if the page is empty.
pub fn Pager.lose(edit self, page: Unit) -> Frame? {
  claim every block: Block {
    reported = if result is some(frame) and frame.block == block { frame.updates } else { 0 }
    @kept(block) == (old self).kept(block) - reported
  }

  block = try @blocks.swap_remove(page)
  frame = @frames.swap_remove(block) else panic("each block in a page has a frame")
  _ = @queue(frame.purpose).remove(frame.rank)
  _ = @updated.remove(block)
  frame
}

fn Pager.next_rank(edit self) -> Int {
  @uses += 1
  match @policy {
    :least_recently_used | :first_loaded => @uses
    :most_recently_used => -@uses
  }
}

fn Pager.queue(self, purpose: Purpose) -> edit Queue {
  match purpose {
    :essential => @essential
    :spare => @spare
  }
}
