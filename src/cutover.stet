// One try at the switch: freeze the writer, copy the last changes, switch the link and wake it.
import error
import tasks
import ./forecast
import ./hazards { Hazard }
import ./holds { Hold, Target }
import ./journal { Seal }
import ./logbook { Logbook }
import ./mirror { Workload }
import ./passes { Look, Passes }
import ./pause { Pause }
import ./processes { ProcessId, ProcessInfo }
import ./site { Refusal, Site }
import ./switch
import ./tree { FolderId }

// How long to wait for the writer to close its files, before another pass is due.
const gap_patience = 1s
const gap_poll_interval = 2ms

// Why the link wasn't switched this time.
pub type Obstacle =
  | unmeasured
  | too_slow(expected: Duration, last_pass: Workload)
  | held(Hold)
  | hazard(Hazard)
  | would_not_stop
  | burst(Workload)
  | incomplete(path: Text)
  | cut_short

pub Obstacle is Shown {
  fn text(self) -> LogLine {
    match self {
      :unmeasured => "the rate of change hasn't been measured yet"
      :too_slow(expected, last_pass) => "a pause would take about {expected.round_up(1ms)}, and --max-pause has to allow about 1.6 times that (the last pass copied {last_pass})"
      :held(hold) => "{hold}, and would go on using the old tree"
      :hazard(hazard) => "{hazard}"
      :would_not_stop => "the writer didn't stop within the limit"
      :burst(workload) => "there wasn't time left in the pause to copy {workload}"
      :incomplete(path) => "{path} changed while the writer was frozen"
      :cut_short => "the pause ran out, or the writer was woken, before the link could be switched"
    }
  }
}

// Obstacles with the same topic are only reported once, however their details vary.
pub fn Obstacle.topic(self) -> Text {
  match self {
    :too_slow(_, _) => "too slow"
    :held(hold) => "{hold.grip}"
    else => "{self}"
  }
}

pub data Switched { writer: ProcessId, seal: Seal, look: Look }
pub type Outcome = switched(Switched) | backed_off(Obstacle)

// `paused_for` is none if the writer wasn't disturbed.
pub data Attempt { outcome: Outcome, paused_for: Duration? = none }

// `latest` is the look of the pass that has just ended.
pub fn attempt(edit passes: Passes, latest: Look, limit: Duration) -> Attempt {
  // However the try ends, the pause is ended.
  claim after Pause.arm(_, _) returned _ { Pause.end called }
  claim before Pause.arm(_, time_limit) { time_limit <= max(limit, 0s) }

  // For as long as the writer may be frozen, the journal tells the next run to wake it.
  claim before Pause.arm(_, _) {
    last journal.write(_, writer, phase) returned _
      and writer == (old passes).writer
      and phase == :pausing
  }

  claim before journal.write(_, _, phase) { phase is :pausing | :switching(_) or Pause.end called }

  // Every freeze is reported, so that it counts towards `--max-tries`.
  claim Pause.freeze.calls.size <= 1
  claim if succeeds and Pause.freeze called {
    result.paused_for is not none and result.outcome is not :backed_off(:unmeasured)
  }

  time_limit = pause.usable_time(limit)
  if forecast_obstacle(passes, latest, time_limit) is some(obstacle) {
    return Attempt { outcome: :backed_off(obstacle) }
  }

  // The writer's own files may close at any moment, so those are waited for below.
  if latest.holds.first_where(hold => hold.forbids_switch() and not hold.in_family) is some(hold) {
    return Attempt { outcome: :backed_off(:held(hold)) }
  }

  if hazards.from_parent(passes.writer.family()) is some(hazard) {
    return Attempt { outcome: :backed_off(:hazard(hazard)) }
  }

  _lock = passes.site.lock_link()

  // The next run wakes the family if the journal shows a pause, so that has to be one of ours.
  if hazards.from_earlier_stop(passes.writer.family()) is some(hazard) {
    return Attempt { outcome: :backed_off(:hazard(hazard)) }
  }

  journal.write(passes.site, passes.writer, :pausing)
  var pause = Pause.arm(passes.site.link, time_limit)
  outcome = freeze_and_switch(edit passes, edit pause, latest) catch e {
    _ = end_pause(pause, passes.writer)
    fail e
  }

  has_begun = pause.has_begun()
  length = end_pause(pause, passes.writer)
  if outcome is :backed_off(_) { journal.write(passes.site, passes.writer, :copying) }
  Attempt { outcome, paused_for: if has_begun { length } else { none } }
}

// The freeze is only logged once the writer is awake, since a slow log would use up the pause.
fn end_pause(take pause: Pause, writer: ProcessId) -> Duration {
  frozen_at = pause.frozen_at
  length = pause.end()
  if frozen_at is some(at) { Logbook.add(at, "froze the writer (process {writer.pid})") }
  length
}

fn forecast_obstacle(passes: Passes, latest: Look, time_limit: Duration) -> Obstacle? {
  expected = passes.expected_pause() else return :unmeasured
  if forecast.fits(expected, time_limit) {
    none
  } else {
    :too_slow(expected, latest.plan.workload())
  }
}

fn family_holds(family: [ProcessInfo], target: Target) -> List<Hold> {
  family.flat_map(member => holds.holds_of(member, true, target))
}

// Waits for a moment between two images, so that a freeze is seldom wasted.
fn wait_for_gap(family: [ProcessInfo], target: Target) -> Obstacle? {
  if hazards.from_earlier_stop(family) is some(hazard) { return :hazard(hazard) }

  deadline = Clock.monotonic() + gap_patience
  var held = family_holds(family, target), lasting = Set.of(held)
  loop {
    first = try held.first()
    if Clock.monotonic() >= deadline {
      // An image that's only open for a moment isn't what the manager has to put right.
      return :held(held.first_where(hold => lasting.has(hold)) else first)
    }

    _ = tasks.sleep(gap_poll_interval)
    held = family_holds(family, target)
    lasting = lasting.intersection(Set.of(held))
  }
}

// Nothing in here prints, since a stalled terminal would use up the pause.
fn freeze_and_switch(edit passes: Passes, edit pause: Pause, latest: Look) -> Outcome {
  proved require not pause.has_begun()

  // Each step has claims of its own, and there's no way around them. Those here join the steps.
  claim never uses Pause.freeze except [freeze_in_gap]
  claim never uses Passes.catch_up except [copy_last_changes]
  claim never uses Site.publish_copy except [publish_and_switch]
  claim never uses Site.take_back_copy except [publish_and_switch]
  claim never uses switch.commit except [publish_and_switch]

  // The last look is taken of a frozen writer, and it's what the copy is checked against.
  claim before Passes.look(_) { Pause.freeze returned true }
  claim before Passes.catch_up(_, checked, _) {
    any Passes.look(_) returned look {
      identical(look.source, checked.source) and identical(look.holds, checked.holds)
    }
  }

  // Only a complete copy gets the destination's name, or the link.
  claim before publish_and_switch(_, _, _, _) { last Passes.catch_up returned none }

  // The link that's switched is the manager's, and it's switched to the published copy.
  claim before switch.commit(link) {
    identical(link, (old passes).site.link)
      and last switch.stage(link, (old passes).site.destination) returned _
  }

  (site, writer) = (copy passes.site, passes.writer)
  switch.stage(site.link, site.destination)
  if freeze_in_gap(passes, edit pause, latest) is some(obstacle) { return :backed_off(obstacle) }
  frozen_at = pause.frozen_at else panic("a freeze is dated")

  look = passes.look()
  if copy_last_changes(edit passes, pause, look) is some(obstacle) { return :backed_off(obstacle) }

  top = passes.mirror.replicas[look.source.top].id
  seal = Seal.of(passes.mirror.workspace.image, top, frozen_at, FolderId.of(look.top))
  if not publish_and_switch(site, pause, writer, seal) { return :backed_off(:cut_short) }
  :switched(Switched { writer, seal, look })
}

// Freezes the writer between two images. Returns none if it's frozen, and has let go of the tree.
fn freeze_in_gap(passes: Passes, edit pause: Pause, latest: Look) -> Obstacle? {
  proved require not pause.has_begun()
  claim Pause.freeze.calls.size <= 1

  // The latest forecast has to fit the time that this pause was given.
  claim before Pause.freeze(_, _) {
    last forecast.fits returned true
      and last Passes.expected_pause returned expected
      and forecast.has_margin(expected, (old pause).time_limit)
  }

  // No parent would be upset by the pause, even one that began to wait while this try did.
  claim before Pause.freeze(_, _) {
    last hazards.from_parent returned none
      and after wait_for_gap returned _ { hazards.from_parent called }
  }

  family = passes.writer.family()
  target = Target { path: passes.site.tree.display(), scan: latest.source }
  if wait_for_gap(family, target) is some(obstacle) { return obstacle }
  if hazards.from_parent(family) is some(hazard) { return :hazard(hazard) }
  if forecast_obstacle(passes, latest, pause.time_left()) is some(obstacle) { return obstacle }
  if not pause.freeze(passes.writer) { return :would_not_stop }

  // This is the usual way for a try to fail, so look before spending the time on a scan.
  :held(try family_holds(family, target).first())
}

// Brings the copy up to a look at the frozen writer. Returns none if the copy is then complete.
fn copy_last_changes(edit passes: Passes, pause: Pause, look: Look) -> Obstacle? {
  // The family is clear of the old tree, and nobody else writes there or has one end of an old
  // pipe.
  claim before Passes.catch_up(_, checked, _) {
    every hold in checked.holds {
      not hold.in_family and not hold.is_writing and hold.file?.kind != :pipe
    }
  }

  // The forecast for these changes has to fit the time that's left.
  claim before Passes.catch_up(_, checked, _) {
    last Passes.expected_rest(_, forecast_look) returned expected
      and identical(forecast_look.plan, checked.plan)
      and last Pause.time_left returned left
      and forecast.has_margin(expected, left)
  }

  if look.holds.first_where(hold => hold.forbids_switch()) is some(hold) { return :held(hold) }
  if not forecast.fits(passes.expected_rest(look), pause.time_left()) {
    return :burst(look.plan.workload())
  }

  difference = try passes.catch_up(look, forever)
  :incomplete(difference.path(look.source))
}

// Gives the copy the destination's name, and switches the link to it. If the pause has been cut
// short by then, it takes the copy back and returns false.
fn publish_and_switch(site: Site, pause: Pause, writer: ProcessId, seal: Seal) -> Bool {
  // After a crash, the journal shows whose the destination is.
  claim before Site.publish_copy(_) {
    last journal.write(_, _, phase) returned _ and phase is :switching(_)
  }

  claim before switch.commit(_) {
    Site.publish_copy returned _ and last Pause.is_in_force returned true
  }

  // The copy isn't taken from under the link.
  claim before Site.take_back_copy(_) {
    last Site.link_state returned :to_original and not switch.commit returned true
  }

  if site.link_state() != :to_original {
    fail Refusal { reason: "something else has changed the link" }
  }

  journal.write(site, writer, :switching(seal))
  site.publish_copy()
  if pause.is_in_force(writer) and switch.commit(site.link) { return true }

  // Over a network, a rename that has worked may still be reported as missing.
  if site.link_state() != :to_original {
    fail error.other("the link changed unexpectedly, so run the move again")
  }

  site.take_back_copy()
  false
}
