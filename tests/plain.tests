// A slow and obvious coupler, which shares no code with the real one. It keeps every value that's
// ever published, for a single cell, and goes through time a second at a time.

pub type Rule = average | interpolate | accumulate

// Each model publishes one field and one amount. All times are in seconds.
pub data Need { reader: Size, publisher: Size, rule: Rule, lag: Int, limit: Int? = none }
pub data World { steps: List<Int>, needs: List<Need>, length: Int }

// What a model publishes in its nth step, or its initial value if n is 0.
pub fn value(model: Int, n: Int) -> Int { (n * n * 37 + model * 11 + 5) % 101 - 20 }

// Moves any model that can move, through the whole run, and returns where the clocks stop. If
// `leads` has one for each Need, no publisher gets further ahead of its reader than that.
pub fn World.final_clocks(self, leads: [Int] = []) -> List<Int> {
  var clocks = List.filled(@steps.size, 0), has_moved = true
  while has_moved {
    has_moved = false
    for model, step in @steps {
      end = clocks[model] + step
      is_free = @needs.all(need => need.reader != model or end - need.lag <= clocks[need.publisher])
      has_room = leads.size.all_below(at => {
        @needs[at].publisher != model or end <= clocks[@needs[at].reader] + leads[at]
      })

      if end <= @length and is_free and has_room {
        clocks[model] = end
        has_moved = true
      }
    }
  }

  clocks
}

// The leads that the rules allow, in a world that doesn't deadlock. In the order that they were
// declared, each is cut for as long as the run still ends, but not below its publisher's step.
pub fn World.shortest_leads(self) -> List<Int> {
  var leads = @free_leads()
  for at, need in @needs {
    while leads[at] > @steps[need.publisher] {
      leads[at] -= 1
      if @final_clocks(leads).all(clock => clock == @length) { continue }
      leads[at] += 1
      break
    }
  }

  leads
}

// How far each publisher gets ahead, if the model that's furthest behind moves whenever it can.
fn World.free_leads(self) -> List<Int> {
  var clocks = List.filled(@steps.size, 0), leads = List.filled(@needs.size, 0)
  loop {
    free = List.filled_by(@steps.size, model => model).filter(model => {
      end = clocks[model] + @steps[model]
      end <= @length
        and @needs.all(need => need.reader != model or end - need.lag <= clocks[need.publisher])
    })

    model = free.min_by(each => clocks[each]) else return leads
    end = clocks[model] + @steps[model]
    for at, need in @needs {
      if need.publisher == model { leads[at] = max(leads[at], end - clocks[need.reader]) }
    }

    clocks[model] = end
  }
}

// Returns what each of a reader's steps should get, and then its remainder if it accumulates.
pub fn World.expected(self, need: Need) -> List<F64> {
  step = @steps[need.reader]
  var reads = List.filled_by(@length / step, index => {
    from = index * step - need.lag
    match need.rule {
      :average => @mean(need.publisher, from, from + step)
      :interpolate => @value_at(need.publisher, from + step)
      :accumulate => F64(@fallen(need.publisher, from + step) - @fallen(need.publisher, from))
    }
  })

  if need.limit is some(limit) {
    var waiting = 0.0
    for edit amount in reads {
      sum = amount + waiting
      amount = min(sum, F64(limit))
      waiting = sum - amount
    }
  }

  if need.rule == :accumulate {
    reads.push(F64(@fallen(need.publisher, @length)) - reads.sum())
  }

  reads
}

// Returns the grids that a read is made from. The read after the last step is the remainder.
pub fn World.grids_for(self, need: Need, turn: Int) -> List<Int> {
  (step, grid_step) = (@steps[need.reader], @steps[need.publisher])
  from = turn * step - need.lag
  to = if turn * step == @length { @length } else { from + step }
  if need.rule == :interpolate {
    return [max(0, to) / grid_step, (max(0, to) + grid_step - 1) / grid_step]
  }

  var grids = List<Int>()
  for second in from..to {
    if second >= 0 {
      grids.push_unique(second / grid_step + 1)
    } else if need.rule == :average {
      grids.push_unique(0)
    }
  }

  grids
}

pub fn World.read_count(self, need: Need) -> Int {
  @length / @steps[need.reader] + Int(need.rule == :accumulate)
}

fn World.mean(self, model: Size, from: Int, to: Int) -> F64 {
  var sum = 0
  for second in from..to {
    sum += value(model, if second < 0 { 0 } else { second / @steps[model] + 1 })
  }

  F64(sum) / F64(to - from)
}

fn World.value_at(self, model: Size, time: Int) -> F64 {
  step = @steps[model]
  var scaled = value(model, 0) * step
  for second in 0..time {
    scaled += value(model, second / step + 1) - value(model, second / step)
  }

  F64(scaled) / F64(step)
}

fn World.fallen(self, model: Size, time: Int) -> Int {
  step = @steps[model]
  var total = 0
  for start in 0..time by step {
    total += value(model, start / step + 1) * min(step, time - start) / step
  }

  total
}
