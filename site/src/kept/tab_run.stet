// Keeps this tab's run in the browser while it's between two nights.
import ./run_list { KeptRun }
import ./run_store

// This tab's run, if the browser is keeping it. The page opens with the newest.
pub var held: run_store.Entry? = run_store.tidy_and_find_newest()

pub table News | line: Str {
  carried_on   | "Your run has been carried on."
  overtaken    | "Your run has moved on in another tab."
}

// Why the page is showing a night that the player didn't choose.
pub var news: News? = if @held is none { none } else { :carried_on }

pub fn keep(run: KeptRun) {
  claim run_store.add.calls.size == 1
  claim before run_store.add(added) { added == run }

  @held = run_store.add(run)
}

// From now on, a reload won't bring this tab's run back. Returns false if another tab has already
// started its night, or abandoned it.
pub fn release() -> Bool {
  claim @held is none and @news is none

  // A tab with no run can't end another's.
  claim if old @held is none { result and Storage.set never called }

  @news = none
  run_store.remove(@held.take() else return true)
}

// Takes up whichever run a reload would, in place of one that another tab has released.
pub fn catch_up() {
  @held = run_store.tidy_and_find_newest()
  @news = :overtaken
}
