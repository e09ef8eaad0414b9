// Keeps this tab's run in the browser while it's between two nights.
import json
import ./kept { Kept, KeptRun }

const storage_key = "runs"

// This tab's run, if the browser is keeping it. The page opens with the newest.
pub var held: KeptRun? = stored()?.newest()

pub table News | line: Str {
  carried_on   | "Your run has been carried on."
  overtaken    | "Your run has moved on in another tab."
}

// Why the page is showing a night that the player didn't choose.
pub var news: News? = if @held is none { none } else { :carried_on }

// It's read afresh each time, since another tab may have changed it while this one slept.
fn stored() -> Kept? { json.try_decode<Kept>(try Storage.get(:local, storage_key)) }

// Returns false if the browser refuses. With none, it removes whatever is kept.
fn store(kept: Kept?) -> Bool {
  // The stars and the best have keys of their own, so this can't touch them.
  claim before Storage.set(_, key, text) {
    key == "runs" and if text is some(written) { json.try_decode<Kept>(written) == kept }
  }

  Storage.set(:local, storage_key, kept.map(it => json.encode(it)))
}

pub fn keep(run: KeptRun) {
  claim store.calls.size == 1
  claim before store(kept) { kept?.newest() == run }

  var kept = stored() else Kept {}
  kept.add(run)
  @held = if store(kept) { run } else { none }
}

// From now on, a reload won't bring this tab's run back. Returns false if another tab has already
// started its night, or abandoned it.
pub fn release() -> Bool {
  claim @held is none and @news is none

  // A tab with no run can't end another's.
  claim if old @held is none { result and store never called }

  @news = none
  run = @held.take() else return true

  // If what was kept has been erased or damaged, no other tab is to blame.
  var kept = stored() else return true
  if not kept.remove(run) { return false }

  // A browser that has begun to refuse saves may still allow a removal.
  if not store(kept) { _ = store(none) }
  true
}

// Takes up whichever run a reload would, in place of one that another tab has released.
pub fn catch_up() {
  @held = stored()?.newest()
  @news = :overtaken
}
