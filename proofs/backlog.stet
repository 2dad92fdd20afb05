// Why no cell is postponed forever.

part of backlog

pub proof fn fair_waits_are_short(entries: [Entry]) {
  require is_fair(entries)

  claim every entry in entries { entry.wait.frames < decisive_head_start + entries.size }
}

pub proof fn wanting_is_fair(before: [Entry], after: [Entry]) {
  require is_fair(before), keeps_places(before, after)

  claim is_fair(after)
}

pub proof fn serving_is_fair(before: [Entry], after: [Entry], machine: Machine, panel: Panel?) {
  require is_fair(before),
    raises_postponed(before, after),
    serves_highest(before, after, machine, panel)

  claim is_fair(after)

  prove every entry in after {
    if entry.wait.frames > decisive_head_start {
      rivals(after, entry.wait.frames) < rivals(before, entry.wait.frames - 1)
    }
  } by {
    frames = entry.wait.frames

    // The cell that was served in its place was a rival, and no cell has become one.
    count_falls(
      before,
      after,
      each => each.wait.frames + decisive_head_start > frames - 1,
      each => each.wait.frames + decisive_head_start > frames,
    )
  }
}

pub proof fn serving_shrinks_backlog(
  before: [Entry],
  after: [Entry],
  machine: Machine,
  panel: Panel?,
) {
  require serves_highest(before, after, machine, panel)
  require every index, entry in after { is_served_or_raised(before[index], entry) }

  claim after.count(entry => entry.is_pending())
    <= max(before.count(entry => entry.is_pending()) - 1, 0)

  count_falls(before, after, entry => entry.is_pending(), entry => entry.is_pending())
}

// If no entry joins a group, the group gets no larger, and it gets smaller if one leaves.
proof fn count_falls(
  before: [Entry],
  after: [Entry],
  was_in: fn(Entry) -> Bool,
  is_in: fn(Entry) -> Bool,
) {
  require before.size == after.size
  require every index, entry in after {
    if is_in(entry) { was_in(before[index]) }
  }

  claim after.count(is_in) <= before.count(was_in)
  claim every index, entry in after {
    if was_in(before[index]) and not is_in(entry) { after.count(is_in) < before.count(was_in) }
  }
}
