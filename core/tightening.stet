// Cuts each lead to what the run can't do without.
//
// In a cycle that's played freely, a publisher gets ahead of a reader that's held up elsewhere just
// because it can. A run that let it do that would have to keep all of those grids.
//
// So the cycle is played again with all the leads cut short at once, and one is only lengthened to
// break a circle of waits. That circle is kept as its reason. If another of the circle's leads has
// to grow later, the reason no longer holds, and the cycle is played once more.

part of rehearsal

// A circle of waits would be broken if this link's lead were this long.
data WayOut { link: Size, lead: Int }

// Leads that are being tried. Each has the ways out of the last circle that lengthened it, if any.
data Trial { leads: List<Int>, reasons: List<List<WayOut>> }

// `opening` is a stage on which nobody has moved.
fn tighten(opening: Stage, edit leads: List<Int>) {
  spec links = opening.links
  spec goal = turns_to(opening.steps, opening.cycle)

  proved require every turns in opening.turns { turns == 0 }
  proved require leads.size == links.size, always_reach(links, leads, goal)
  proved require every lead in leads { lead >= 0 }

  claim leads.size == links.size and always_reach(links, leads, goal)
  claim every at, lead in leads { 0 <= lead <= (old leads)[at] }
  claim every at in 0..links.size { is_tight(links, leads, goal, at) }
  claim terminates
  claim never panics

  var trial = Trial { leads, reasons: List.filled(leads.size, []) }
  for at in 0..leads.size {
    invariant every done in 0..at {
      trial.leads[done] == leads[done] and is_tight(links, leads, goal, done)
    }

    if not trial.is_justified(opening.links, leads, at) {
      trial.cut_unjustified(opening, leads, at)
      trial.play(opening, leads, at)
    }

    proof justified_lead_is_tight(opening, trial, leads, at)
    leads[at] = trial.leads[at]
    proof longer_leads_do_no_harm(links, trial.leads, leads, goal)
  }
}

// A publisher is always left one step, and a reader's first step needs the end of its window.
fn Link.least_lead(self) -> Int {
  max(@timing.publisher_step, @timing.reader_step - @timing.lag)
}

// Whether a lead has to be as long as it is, given the trial's earlier leads, even if the later
// ones were at their longest.
fn Trial.is_justified(self, links: [Link], longest: [Int], at: Size) -> Bool {
  proved require at < links.size, @fits(links, longest)

  claim result == @has_reason(links, longest, at)

  if @leads[at] <= links[at].least_lead() { return true }
  not @reasons[at].is_empty() and @reasons[at].all(way => {
    if way.link == at { return way.lead >= @leads[at] }
    way.lead > if way.link < at { @leads[way.link] } else { longest[way.link] }
  })
}

// Cuts each lead from `first` on as short as it could ever be, unless it's justified.
fn Trial.cut_unjustified(edit self, opening: Stage, longest: [Int], first: Size) {
  spec links = opening.links

  proved require first < links.size, @is_sound(opening, longest)

  claim @is_sound(opening, longest) and @has_reason(links, longest, first)
  claim every at in 0..first { @leads[at] == (old @leads)[at] }

  for at in first..longest.size {
    invariant @is_sound(opening, longest) and (at == first or @has_reason(links, longest, first))

    if @is_justified(opening.links, longest, at) { continue }
    @leads[at] = opening.links[at].least_lead()
  }
}

// Plays the cycle, and lengthens a lead whenever the models wait in a circle. The leads before
// `first` are settled.
fn Trial.play(edit self, opening: Stage, longest: [Int], first: Size) {
  spec links = opening.links
  spec goal = turns_to(opening.steps, opening.cycle)

  proved require every turns in opening.turns { turns == 0 }
  proved require first < links.size, @is_sound(opening, longest)
  proved require always_reach(links, longest, goal), @is_settled_to(links, longest, first)

  claim @is_sound(opening, longest) and @is_settled_to(links, longest, first)
  claim always_reach(links, @leads, goal)
  claim terminates
  claim never panics

  var stage = copy opening, bookmarks = List.filled(opening.steps.size, Bookmarks {})
  var chain = Chain.new(opening.steps.size)
  for unfinished in 0..opening.steps.size {
    invariant stage.is_replay_of(opening) and bookmarks.size == stage.steps.size
    invariant @is_sound(opening, longest) and @is_settled_to(links, longest, first)
    invariant always_reach(links, @leads, stage.turn_counts())
    invariant every done in 0..unfinished { stage.clock(done) >= stage.cycle }
    invariant chain.holds.size == 0 and chain.positions.size == stage.steps.size

    // To move this model, follow its waits to one that can move, and then go back along them.
    var model = Size(unfinished)
    while stage.clock(unfinished) < stage.cycle {
      decreases (
        stage.steps_left(),
        longest.sum() - @leads.sum(),
        stage.steps.size - chain.holds.size,
      )
      invariant stage.is_replay_of(opening) and bookmarks.size == stage.steps.size
      invariant @is_sound(opening, longest) and @is_settled_to(links, longest, first)
      invariant always_reach(links, @leads, stage.turn_counts())
      invariant every done in 0..unfinished { stage.clock(done) >= stage.cycle }
      invariant model < stage.steps.size
        and (model == unfinished or stage.clock(model) < stage.cycle)
      invariant chain.leads_to(model, stage, @leads)
      invariant (chain.holds.first()?.model else model) == unfinished

      proof chain_is_short(chain, model, stage, @leads)
      spec before = @leads
      if chain.position_of(model) is some(start) {
        circle = chain.holds.split_off(start)
        ways = stage.ways_out(circle)
        proof circle_has_no_other_way(stage, @leads, circle, ways)
        @break_circle(opening, ways, longest, first)
        proof longer_leads_do_no_harm(links, before, @leads, stage.turn_counts())
        prove chain.leads_to(model, stage, @leads)
      } else if stage.hold_on(model, @leads, edit bookmarks[model]) is some(hold) {
        chain.push(hold)
        model = hold.waits_for
        prove chain.leads_to(model, stage, @leads)
        proof chain_is_short(chain, model, stage, @leads)
      } else {
        proof unblocked_model_can_move(stage, @leads, model)
        proof one_more_step(links, @leads, stage.turn_counts(), model)
        stage.advance(model)
        model = chain.holds.pop()?.model else unfinished
        prove chain.leads_to(model, stage, @leads)
      }
    }
  }

  prove every model, step in stage.steps { stage.turn_counts()[model] * step == stage.cycle }
  prove stage.turn_counts() == goal
}

// Takes the last link's way out, of those that the longest leads allow. That way the input that was
// declared first gets the short lead.
fn Trial.break_circle(
  edit self,
  opening: Stage,
  take ways: List<WayOut>,
  longest: [Int],
  first: Size,
) {
  spec links = opening.links
  spec goal = turns_to(opening.steps, opening.cycle)

  proved require @is_sound(opening, longest), @is_settled_to(links, longest, first)
  proved require always_reach(links, longest, goal), are_only_ways(links, goal, ways)
  proved require every way in ways { way.link < links.size and way.lead > @leads[way.link] }
  proved require every a in ways {
    every b in ways { a.link != b.link or a.lead == b.lead }
  }

  claim @is_sound(opening, longest) and @is_settled_to(links, longest, first)
  claim (old @leads).sum() < @leads.sum() <= longest.sum()
  claim every at, lead in old @leads {
    @leads[at] == lead or (@leads[at] > lead and any way in old ways { way.link == at })
  }

  claim never panics

  way = ways.filter(each => each.lead <= longest[each.link]).max_by(each => each.link)
    else panic("the longest leads always reach the end")
  @leads[way.link] = way.lead
  @reasons[way.link] = ways
}

// A model that can't take its next step before another has moved. It waits either to read from a
// link, or for room to publish to it.
data Hold { model: Size, waits_for: Size, link: Size, is_for_room: Bool }

// Where a model was last held up, among its inputs and among its outputs.
data Bookmarks { input: Size = 0, output: Size = 0 }

fn Stage.hold_on(self, model: Size, leads: [Int], edit bookmarks: Bookmarks) -> Hold? {
  proved require model < @steps.size, @clock(model) < @cycle, leads.size == @links.size
  proved require every lead in leads { lead >= 0 }

  claim if result is some(hold) {
    hold.model == model and @is_held(hold, leads)
  } else {
    not @is_waiting(model) and every at, link in @links {
      link.publisher != model or @stretched(link, leads[at]) == leads[at]
    }
  }

  if @missing_input(model, edit bookmarks.input) is some(link) {
    proof wait_stays_in_cycle(self, link)
    return Hold { model, waits_for: @links[link].publisher, link, is_for_room: false }
  }

  outputs = @actors[model].outputs
  link = try find_from(outputs, edit bookmarks.output, at => @lead_needed(at) > leads[at])
  Hold { model, waits_for: @links[link].reader, link, is_for_room: true }
}

fn Stage.ways_out(self, circle: [Hold]) -> List<WayOut> {
  proved require every hold in circle { hold.link < @links.size }

  claim @are_ways_of(circle, result)

  circle
    .filter(hold => hold.is_for_room)
    .map(hold => WayOut { link: hold.link, lead: @lead_needed(hold.link) })
}

// Each hold's model is the one that the hold before it waits for. `positions` has where each model
// was last put, though it may have been taken off since.
data Chain { holds: List<Hold> = [], positions: List<Size> }

fn Chain.new(model_count: Size) -> Chain { Chain { positions: List.filled(model_count, 0) } }

fn Chain.position_of(self, model: Size) -> Size? {
  at = @positions[model]
  if @holds.get(at)?.model == model { at } else { none }
}

fn Chain.push(edit self, hold: Hold) {
  @positions[hold.model] = @holds.size
  @holds.push(hold)
}
