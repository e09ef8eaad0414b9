// The page's state, and everything that changes it.
import ./session

pub var current = session.watch(0)

pub fn run(seconds: F64) { @current.run(seconds) }
