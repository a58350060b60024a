// An application's own record of which of its blocks are in which of its pages. The kernel knows
// nothing of this.

import sorted { SortedMap }
import ../lender { Unit }
import ./holdings { Purpose }

// The number of a block on the application's own disk.
pub type Block = u32

// Which block has to leave when a page is needed.
pub type Policy = least_recently_used | most_recently_used | first_loaded

// A page that has a block in it.
pub data Frame {
  page: Unit,
  block: Block,
  purpose: Purpose,
  rank: Int,  // The policy chooses the lowest.
}

type Queue = SortedMap<Int, Block>

pub type Pager {
  policy: Policy,
  frames: Map<Block, Frame> = Map(),
  blocks: Map<Unit, Block> = Map(),
  essential: Queue = SortedMap.new(),  // These two have the blocks in such pages, by rank.
  spare: Queue = SortedMap.new(),
  uses: Size = 0,
}

pub fn Pager.new(policy: Policy) -> Pager { Pager { policy } }

// Counts the pages that have blocks in them.
pub fn Pager.count(self, purpose: Purpose) -> Size { @queue(purpose).size }

pub fn Pager.page_of(self, block: Block) -> Unit? { @frames.get(block)?.page }

// Returns the policy's choice among the pages for one purpose.
pub fn Pager.choice_for(self, purpose: Purpose) -> Frame? {
  @frames[(try @queue(purpose).first()).value]
}

// Returns the policy's choice among all the pages.
pub fn Pager.choice(self) -> Frame? {
  essential = @choice_for(:essential) else return @choice_for(:spare)
  if @choice_for(:spare) is some(spare) and spare.rank < essential.rank { spare } else { essential }
}

pub fn Pager.load(edit self, block: Block, page: Unit, purpose: Purpose) {
  require not @frames.has(block), not @blocks.has(page)

  rank = @next_rank()
  @frames[block] = Frame { page, block, purpose, rank }
  @blocks[page] = block
  _ = @queue(purpose).put(rank, block)
}

// Records a use of a block that's in a page.
pub fn Pager.touch(edit self, block: Block) {
  if @policy is :first_loaded { return }
  rank = @next_rank()
  purpose = @frames[block].purpose
  _ = @queue(purpose).remove(replace(edit @frames[block].rank, rank))
  _ = @queue(purpose).put(rank, block)
}

// Forgets the block that's in a page. Returns none if the page is empty.
pub fn Pager.unload(edit self, page: Unit) -> Frame? {
  block = try @blocks.swap_remove(page)
  frame = @frames.swap_remove(block) else panic("each block in a page has a frame")
  _ = @queue(frame.purpose).remove(frame.rank)
  frame
}

fn Pager.next_rank(edit self) -> Int {
  @uses += 1
  match @policy {
    :least_recently_used | :first_loaded => @uses
    :most_recently_used => -@uses
  }
}

fn Pager.queue(self, purpose: Purpose) -> edit Queue {
  match purpose {
    :essential => @essential
    :spare => @spare
  }
}
