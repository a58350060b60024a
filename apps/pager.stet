// A script's disk, and its own record of all its pages and the blocks in them. The kernel knows
// nothing of either. A loaded block's count isn't kept here, since it's in the page itself.
//
// Empty pages are chosen by age and the rest by the policy, so inside they're ordered apart.
// Callers see each page as a Held, whatever is in it.

import sorted { SortedMap, SortedSet }
import ../lender { Unit }
import ./held { Block, Held, Purpose }
import ./shelves { Shelves }

// Which block has to leave when a page is needed.
pub type Policy = least_recently_used | most_recently_used | first_loaded

// A page that has a block in it.
data Frame {
  page: Unit,
  block: Block,
  purpose: Purpose,
  rank: Int,          // The policy chooses the lowest.
  updates: Size = 0,  // Since it was loaded or written back, so they're only in the page.
}

// The blocks in the pages for one purpose, by rank.
type Ranking = SortedMap<Int, Block>

pub type Pager {
  policy: Policy,
  disk: Map<Block, u64> = Map(),  // It only lists the blocks that have been written back.
  frames: Map<Block, Frame> = Map(),
  blocks: Map<Unit, Block> = Map(),
  empty: Shelves = Shelves.new(),
  essential: Ranking = SortedMap.new(),
  spare: Ranking = SortedMap.new(),
  updated: SortedSet<Block> = SortedSet.new(),
  uses: Size = 0,
}
  claim every block, frame in @frames { frame.block == block }

  // Nothing else makes an update or loses one, and only a write-back changes the disk.
  claim every pub method except [update, lose] {
    every block: Block { @kept(block) == (old self).kept(block) }
  }

  claim every pub method except [write_back] { identical(@disk, old @disk) }

// A block's updates that are on disk, and those that are only in its page.
spec fn Pager.kept(self, block: Block) -> Int {
  @on_disk(block) + (@frames.get(block)?.updates else 0)
}

pub fn Pager.new(policy: Policy) -> Pager {
  claim every block: Block { result.kept(block) == 0 }

  Pager { policy }
}

pub fn Pager.count(self, purpose: Purpose) -> Int { @empty.count(purpose) + @ranking(purpose).size }

pub fn Pager.page_of(self, block: Block) -> Unit? { @frames.get(block)?.page }

pub fn Pager.on_disk(self, block: Block) -> u64 { @disk.get(block) else 0 }

// Chooses the page to part with: the newest empty one for the purpose, or else the policy's choice.
pub fn Pager.next_to_go(self, purpose: Purpose) -> Held? {
  @empty.newest(purpose) else (try @choice_for(purpose)).held()
}

// Chooses the page to load a block into: an empty one, or else the policy's choice among them all.
pub fn Pager.next_to_fill(self) -> Held? {
  @empty.oldest(:essential) else @empty.oldest(:spare) else (try @choice()).held()
}

pub fn Pager.lowest_updated(self) -> Held? { @frames[try @updated.first()].held() }

// Records a page that has just been lent, and so is empty.
pub fn Pager.add(edit self, page: Unit, purpose: Purpose) { @empty.add(page, purpose) }

// Puts a block in the page that `next_to_fill` chose, in place of any that's there.
pub fn Pager.load(edit self, block: Block, page: Unit) {
  require not @frames.has(block)

  purpose = @remove_written_back(page).purpose
  rank = @next_rank()
  @frames[block] = Frame { page, block, purpose, rank }
  @blocks[page] = block
  _ = @ranking(purpose).put(rank, block)
}

// Records a use of a block that's in a page.
pub fn Pager.touch(edit self, block: Block) {
  if @policy is :first_loaded { return }
  rank = @next_rank()
  purpose = @frames[block].purpose
  _ = @ranking(purpose).remove(replace(edit @frames[block].rank, rank))
  _ = @ranking(purpose).put(rank, block)
}

// Records that a block's page has had 1 added to it.
pub fn Pager.update(edit self, block: Block) {
  claim every other: Block { @kept(other) == (old self).kept(other) + Int(other == block) }

  if @frames[block].updates == 0 { _ = @updated.add(block) }
  @frames[block].updates += 1
}

// Puts on disk the count that was read from a block's page.
pub fn Pager.write_back(edit self, block: Block, count: u64) {
  require @frames.has(block), count == @on_disk(block) + u64(@frames[block].updates)
  claim @on_disk(block) == (old self).kept(block)

  @disk[block] = count
  @frames[block].updates = 0
  _ = @updated.remove(block)
}

// Forgets the page that `next_to_go` chose.
pub fn Pager.release(edit self, page: Held) {
  if page.block is none { @empty.remove_newest(page) } else { _ = @remove_written_back(page.unit) }
}

// Forgets a page along with any updates in it, and returns what it was.
pub fn Pager.lose(edit self, page: Unit) -> Held {
  claim every block: Block {
    reported = if result.block == block { result.updates } else { 0 }
    @kept(block) == (old self).kept(block) - reported
  }

  block = @blocks.swap_remove(page) else return @empty.remove_oldest(page)
  frame = @frames.swap_remove(block) else panic("each block in a page has a frame")
  _ = @ranking(frame.purpose).remove(frame.rank)
  _ = @updated.remove(block)
  frame.held()
}

fn Pager.remove_written_back(edit self, page: Unit) -> Held {
  held = @lose(page)
  if held.updates > 0 {
    panic("an updated block is written back before it leaves its page")
  }

  held
}

fn Frame.held(self) -> Held {
  Held { unit: @page, purpose: @purpose, block: @block, updates: @updates }
}

// Returns the policy's choice among the pages for one purpose that have blocks in them.
fn Pager.choice_for(self, purpose: Purpose) -> Frame? {
  @frames[(try @ranking(purpose).first()).value]
}

// Does the same for both purposes together.
fn Pager.choice(self) -> Frame? {
  essential = @choice_for(:essential) else return @choice_for(:spare)
  if @choice_for(:spare) is some(spare) and spare.rank < essential.rank { spare } else { essential }
}

fn Pager.next_rank(edit self) -> Int {
  @uses += 1
  match @policy {
    :least_recently_used | :first_loaded => @uses
    :most_recently_used => -@uses
  }
}

fn Pager.ranking(self, purpose: Purpose) -> edit Ranking {
  match purpose {
    :essential => @essential
    :spare => @spare
  }
}
