// A script's work, which an eviction destroys unless it has been saved. It's counted in ticks.

import ../lender { App }
import ./log { Log }
import ./script { Effort }

pub type Work {
  app: App,
  save_time: Effort,
  ticks_into_save: Size = 0,
  pub readonly saved: Size = 0,
  pub readonly unsaved: Size = 0,
  pub readonly lost: Size = 0,
  pub readonly evictions: Size = 0,
}

pub fn Work.new(app: App, save_time: Effort) -> Work { Work { app, save_time } }

pub fn Work.add_tick(edit self) { @unsaved += 1 }

// Spends this tick on saving, and says whether everything is now saved.
pub fn Work.save(edit self, edit log: Log) -> Bool {
  if @unsaved == 0 { return true }
  @ticks_into_save += 1
  if @ticks_into_save < @save_time { return false }

  log.add(@app, :saved_work(@unsaved))
  @saved += replace(edit @unsaved, 0)
  @ticks_into_save = 0
  true
}

pub fn Work.notice_eviction(edit self, edit log: Log) {
  if @unsaved > 0 { log.add(@app, :lost_work(@unsaved)) }
  @lost += replace(edit @unsaved, 0)
  @ticks_into_save = 0
  @evictions += 1
}
