// Why a lane finds its entry by counting bits.
part of match_table

// How many of the lanes before this one are in the mask.
spec fn rank(mask: u64, lane: Int) -> Int {
  claim 0 <= result <= max(lane, 0)

  if lane <= 0 { 0 } else { rank(mask, lane - 1) + Int(has_bit(mask, lane - 1)) }
}

proof fn rank_grows(mask: u64, from: Int, to: Int) {
  require 0 <= from <= to
  claim rank(mask, from) <= rank(mask, to)
  claim if every lane in from..to { not has_bit(mask, lane) } { rank(mask, from) == rank(mask, to) }
  decreases to - from

  if from < to { rank_grows(mask, from, to - 1) }
}

proof fn counts_one_more(mask: u64, lane: Lane) {
  claim (mask & rows.up_to(lane)).count_ones()
      == Int(has_bit(mask, lane))
        + if lane == 0 { 0 } else { (mask & rows.up_to(lane - 1)).count_ones() } by {
    cases lane
  }
}

proof fn bits_give_rank(mask: u64, lane: Lane) {
  claim (mask & rows.up_to(lane)).count_ones() == rank(mask, lane + 1)
  decreases lane

  counts_one_more(mask, lane)
  if lane > 0 { bits_give_rank(mask, lane - 1) }
}

proof fn entry_is_in_track(track: Track, lane: Lane) {
  require has_bit(track.changes, 0)
  claim 1
    <= rank(track.changes, lane + 1)
    <= track.changes.count_ones()
    == rank(track.changes, lanes)

  rank_grows(track.changes, 1, lane + 1)
  rank_grows(track.changes, lane + 1, lanes)
}

pub proof fn track_is_kept(
  before: Entries,
  after: Entries,
  track: Track,
  start: Int,
  matches: [Match],
) {
  require after.extend(before), before.store(track, start, matches)
  claim after.store(track, start, matches)

  prove every lane in 0..lanes {
    after.end(track, lane) == before.end(track, lane)
      and after.distance(track, lane) == before.distance(track, lane)
  } by {
    entry_is_in_track(track, lane)
  }
}

proof fn group_is_kept(before: Entries, after: Entries, group: Group, start: Int, found: Found) {
  require after.extend(before), before.hold(group, start, found)
  claim after.hold(group, start, found)

  track_is_kept(before, after, group.near(), start, found.near)
}
