// Keeps this tab's run in the browser while it's between two nights.
import storage
import ./kept { Kept, KeptRun }

const storage_key = "runs"

// This has a slot of its own, so that nothing that happens to it can touch the stars or the best.
live saved = storage.slot(storage_key, Kept {})

// This tab's run, if it's being kept. The page opens with the newest.
pub var held: KeptRun? = @saved.value.newest()

// Whether it's from an earlier visit.
pub var is_carried_on = @held is not none

pub fn keep(run: KeptRun) {
  @saved.change(it => it.add(run))
  @held = run
}

// From now on, a reload won't bring this tab's run back.
pub fn release() {
  @is_carried_on = false
  run = @held.take() else return
  _ = @saved.change(it => it.remove(run))

  // A browser that has begun to refuse saves may still allow a removal.
  if @saved.has_failed { _ = Storage.set(:local, storage_key, none) }
}
