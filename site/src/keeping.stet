// Keeps this tab's run in the browser while it's between two nights.
import storage
import ./kept { Kept, KeptRun }

const storage_key = "runs"

// This has a slot of its own, so that nothing that happens to it can touch the stars or the best.
live saved = storage.slot(storage_key, Kept {})

// This tab's run, if it's being kept. The page opens with the newest.
pub var held: KeptRun? = @saved.value.newest()

pub table News | line: Str {
  carried_on   | "Your run has been carried on."
  overtaken    | "Your run has moved on in another tab."
}

// Why the page is showing a night that the player didn't choose.
pub var news: News? = if @held is none { none } else { :carried_on }

pub fn keep(run: KeptRun) {
  @saved.change(it => it.add(run))
  @held = run
}

// From now on, a reload won't bring this tab's run back. Returns false if another tab has already
// started its night, or abandoned it.
pub fn release() -> Bool {
  @news = none
  run = @held.take() else return true

  // If the browser has refused the run, or lost it, no other tab is to blame.
  @saved.read_again()
  is_trusted = not @saved.has_failed and @saved.found is not none
  was_there = @saved.change(it => it.remove(run))

  // A browser that has begun to refuse saves may still allow a removal.
  if @saved.has_failed { _ = Storage.set(:local, storage_key, none) }
  was_there or not is_trusted
}

// Takes up whichever run a reload would, in place of one that another tab has released.
pub fn catch_up() {
  @held = @saved.value.newest()
  @news = :overtaken
}
