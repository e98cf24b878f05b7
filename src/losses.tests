import ./steady
import ./testing/builders { job, one_pool }

// The state of one worker with this load, where a rare job that's described first times out with a
// chance of e^(-10 * (1 - load)).
fn loaded_to(load: F64) -> State {
  system = one_pool(1, [job(1e-9, 10.0, 0), job(load, none, 0)])
  steady.after_spike(system, 1.0, :nowhere).value else panic("nothing is retried")
}

fn shares_worse_off(rare: Job, shown: F64, later: [F64]) -> List<Text> {
  system = one_pool(1, [rare, job(shown, none, 0)])
  worse_off(system, loaded_to(shown), later.map(load => some(loaded_to(load))))
    .map(setback => figures.chance(setback.given_up))
}

test "a job is worse off from one more point given up, with its highest healthy share" {
  rare = job(1e-9, 10.0, 0)
  edge = 1.0 + (F64(-5).exp() + 0.01).ln() / 10.0
  expect shares_worse_off(rare, 0.5, [0.1, 0.5, edge - 1e-6]) == []
  expect shares_worse_off(rare, 0.5, [edge + 1e-6]) == ["1.67%"]
  expect shares_worse_off(rare, 0.5, [0.7, 0.9, 1.5, 0.8]) == ["36.8%"]
}

test "a job is worse off if it goes over its limit, by however little" {
  // As printed, it goes from 0.674% to 0.681%.
  (limit, shares): (F64, List<Text>) = each((0.673, []), (0.674, ["0.681%"]), (0.681, []))
  rare = Job { ..job(1e-9, 10.0, 0), max_given_up_percent: limit }
  expect shares_worse_off(rare, 0.5, [0.501]) == shares
}
