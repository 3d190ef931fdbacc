// Measures work for other modules' tests, in a way that doesn't depend on the machine's speed.
import runtime

pub fn steps_of(work: fn()) -> Int {
  before = steps_so_far()
  work()
  steps_so_far() - before
}

fn steps_so_far() -> Int {
  runtime.read(:test_steps) else panic("only a test counts its steps")
}
