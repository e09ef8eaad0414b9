// The list where runs wait until the browser allows them keys of their own. Earlier versions left
// every run here. A new one passes through too, so that one save keeps it, behind any older ones.
import ./own_keys
import ./run_list { KeptRun, RunList, times_in }

pub const key = "runs"

// Returns false if the browser refuses.
pub fn add(run: KeptRun) -> Bool {
  claim run_list.save.calls.size == 1
  claim before run_list.save(_, list) { list.newest() == run }

  var list = run_list.read(key) else RunList {}
  list.add(run)
  run_list.save(key, list)
}

// Gives each run its own key, oldest first, for as long as the browser allows.
pub fn move_to_own_keys() {
  // It makes up no runs.
  claim before run_list.save(_, list) {
    last run_list.read(_) returned some(found)
      and every run: KeptRun { times_in(list, run) <= times_in(found, run) }
  }

  claim before run_list.erase(erased) {
    last own_keys.add(_) returned some(added) and added == erased
  }

  found = run_list.read(key) else return
  var rest = copy found
  for run in found.runs {
    invariant every other: KeptRun { times_in(rest, other) <= times_in(found, other) }

    own_key = own_keys.add(run) else return
    _ = rest.remove(run)
    if not run_list.save(key, rest) {
      // A run that was in both places would be good for two tries.
      _ = run_list.erase(own_key)
      return
    }
  }
}
