// Plays a script's reads, updates and flushes, and the transfers that they need. The pager chooses
// the pages and keeps the records, and this spends the ticks.

import ../lender { App, Kernel, Unit }
import ./held { Block, Held }
import ./log { Log }
import ./pager { Pager }
import ./progress { Progress, Transfer, write_back_of }
import ./script { Effort }

pub type Driver {
  app: App,
  disk_time: Effort,
  pub readonly transfer: Transfer? = none,  // One that has had a tick, and needs more.
  pub readonly reads: Size = 0,
  pub readonly updates: Size = 0,
  pub readonly faults: Size = 0,
  pub readonly disk_ticks: Size = 0,
  pub readonly updates_lost: Size = 0,
}

pub fn Driver.new(app: App, disk_time: Effort) -> Driver { Driver { app, disk_time } }

pub fn Driver.read(
  edit self,
  block: Block,
  edit pager: Pager,
  kernel: Kernel,
  edit log: Log,
) -> Progress {
  page = pager.page_of(block) else return @fault(block, pager, kernel, edit log)
  _ = @read_page(page, kernel)  // A script has no use for the count.
  pager.touch(block)
  @reads += 1
  :done
}

pub fn Driver.update(
  edit self,
  block: Block,
  edit pager: Pager,
  edit kernel: Kernel,
  edit log: Log,
) -> Progress {
  page = pager.page_of(block) else return @fault(block, pager, kernel, edit log)
  @write_page(page, @read_page(page, kernel) + 1, edit kernel)
  pager.touch(block)
  pager.update(block)
  @updates += 1
  :done
}

pub fn flush(pager: Pager) -> Progress {
  page = pager.lowest_updated() else return :done
  :needs_disk(write_back_of(page) else panic("an updated page needs a write-back"))
}

// Spends this tick on a transfer, which takes effect if it's the last.
pub fn Driver.advance(
  edit self,
  transfer: Transfer,
  edit pager: Pager,
  edit kernel: Kernel,
  edit log: Log,
) {
  Transfer { kind, block, page, ticks } = transfer
  if kind is :load and ticks == 0 {
    @faults += 1
    log.add(@app, :faulted(block, page))
  }

  @disk_ticks += 1
  log.add_disk_tick()
  if ticks + 1 < @disk_time {
    @transfer = Transfer { ..transfer, ticks: ticks + 1 }
    return
  }

  @transfer = none
  match kind {
    :load => {
      @write_page(page, pager.on_disk(block), edit kernel)
      pager.load(block, page)
    }
    :write_back => {
      count = @read_page(page, kernel)
      pager.write_back(block, count)
      log.add(@app, :wrote_back(block, page, count))
    }
  }
}

// Abandons any transfer of a page that was repossessed, and reports the updates that went with it.
pub fn Driver.notice_loss(edit self, page: Held, edit log: Log) {
  if @transfer?.page == page.unit { @transfer = none }
  if page.updates > 0 and page.block is some(block) {
    @updates_lost += page.updates
    log.add(@app, :lost_updates(block, page.unit, page.updates))
  }
}

// Loads a block, or makes room for it, or waits for a page. With none to wait for, it skips the
// step.
fn Driver.fault(self, block: Block, pager: Pager, kernel: Kernel, edit log: Log) -> Progress {
  if pager.next_to_fill() is some(page) {
    return :needs_disk(write_back_of(page) else Transfer { kind: :load, block, page: page.unit })
  }

  if kernel.promised(@app, :page) > 0 { return :unfinished }
  log.add(@app, :skipped(block))
  :done
}

fn Driver.read_page(self, page: Unit, kernel: Kernel) -> u64 {
  kernel.read_page(@app, page) catch _ { panic("it owns the page that it's using") }
}

fn Driver.write_page(self, page: Unit, count: u64, edit kernel: Kernel) {
  kernel.write_page(@app, page, count) catch _ { panic("it owns the page that it's using") }
}
