// Starts the models' threads so that one model's failure doesn't stop the others. Copy this into
// your program, since a package can only start threads if it's trusted with all of your rights.

import cores
import coupler { Model }
import tasks

pub data ModelsFailed { count: Int }
data NeverBegan {}

type Tally { failures: Int = 0 }

fn Tally.add(edit self) { @failures += 1 }
fn Tally.count(self) -> Int { @failures }

locked port Failures = Tally { add, count }

// Calls `run(at)` for each of the models, on a thread of its own. No failure or panic cancels
// another thread. Each is logged, and this fails once they have all ended.
pub fn run_apart<E: Copy + Shown>(models: [Model], run: concurrent fn(Int) fails E) {
  with Failures = Tally {} {
    cores.each(models.size, at => {
      tasks.isolated(() => run(at)) catch error {
        Log.line("{models[at].name} failed: {error}")
        Failures.add()

        // If it failed before its `run` began, this tells the others. Otherwise it does nothing.
        models[at].run(_ => fail NeverBegan {}) catch _ {}
      }
    })

    count = Failures.count()
    if count > 0 { fail ModelsFailed { count } }
  }
}
