// Why splitting one group at a time keeps each record with just its peers.

part of groups

spec fn start_of(group: Int, ends: [Size]) -> Size { ends.get(group - 1) else 0 }

// `ends` cuts all of `records` into groups, and each member's peers are its whole group.
spec fn are_groups(records: [Size], ends: [Size], peers: [List<Size>]) -> Bool {
  start_of(ends.size, ends) == records.size and every group, end in ends {
    start_of(group, ends) <= end <= records.size
      and is_group(records[start_of(group, ends)..end], peers)
  }
}

spec fn are_large(ends: [Size], min_size: Int) -> Bool {
  opaque

  every group, end in ends { end - start_of(group, ends) >= min_size }
}

spec fn is_group(members: [Size], peers: [List<Size>]) -> Bool {
  opaque

  every member in members { member < peers.size and peers[member] == members }
}

spec fn has_each_kept_once(records: [Size], peers: [List<Size>], min_size: Int) -> Bool {
  opaque

  every record: Size {
    records.count_of(record) == Int(has_enough_peers(record, peers, min_size))
  }
}

// In some order, `records` has `before`, and those of `added` that have enough peers.
spec fn adds_kept(
  records: [Size],
  before: [Size],
  added: [Size],
  peers: [List<Size>],
  min_size: Int,
) -> Bool {
  opaque

  every record: Size {
    records.count_of(record)
      == before.count_of(record)
        + if has_enough_peers(record, peers, min_size) { added.count_of(record) } else { 0 }
  }
}

pub proof fn Groups.has_the_kept(self, record_count: Size) {
  require record_count == @peers.size
  claim is_permutation(
    @records,
    positions(record_count).filter(record => has_enough_peers(record, @peers, @min_size)),
  )

  kept = positions(record_count).filter(record => has_enough_peers(record, @peers, @min_size))
  unfold has_each_kept_once(@records, @peers, @min_size)
  prove every record: Size { @records.count_of(record) == kept.count_of(record) } by {
    each_position_once(record_count, record)
  }
}

// A split only takes peers away, so it needn't look at the records that were already dropped.
proof fn Groups.outliers_stay_out(self, records: [Size], column: Column, tier: Int) {
  spec peers = @peers_after(column, tier)

  require adds_kept(records, [], @records, peers, @min_size)

  claim has_each_kept_once(records, peers, @min_size)
}

spec fn is_among(label: Int, labels: [u32]) -> Bool {
  any each in labels { each == label }
}

spec fn Tally.is_of(self, members: [Size], column: Column, tier: Int) -> Bool {
  @labels.size == members.size
    and (every at, label in @labels {
      label == column.label_of(members[at], tier) and is_among(label, @seen)
    })
    and (every j, label in @seen {
      label < @counts.size and every i in 0..j { @seen[i] != label }
    })
    and every label, count in @counts { count == labeled(members, column, tier, label).size }
}

// One group that's being split. It has a part for each label.
spec data Cut { members: List<Size>, column: Column, tier: Int, min_size: Int }

spec fn Cut.label(self, record: Int) -> Int { @column.label_of(record, @tier) }
spec fn Cut.part(self, label: Int) -> List<Size> { labeled(@members, @column, @tier, label) }
spec fn Cut.keeps(self, label: Int) -> Bool { @part(label).size >= @min_size }

spec fn Cut.gives(self, peers: [List<Size>]) -> Bool {
  every member in @members {
    member < peers.size and peers[member] == @part(@label(member))
  }
}

spec fn Groups.has_cut(self, group: Int, cut: Cut) -> Bool {
  0 <= group < @ends.size
    and cut.min_size == @min_size
    and cut.members == @records[start_of(group, @ends)..@ends[group]]
}

proof fn Groups.parts_are_peers(self, group: Int, cut: Cut) {
  require @has_cut(group, cut)
  claim cut.gives(@peers_after(cut.column, cut.tier))
}

proof fn Cut.one_more_group(
  self,
  label: Int,
  plan: [Size],
  ends: [Size],
  peers: [List<Size>],
  end: Size,
) {
  require @gives(peers), are_groups(plan, ends, peers), end == plan.size + @part(label).size
  claim are_groups(plan + @part(label), ends + [end], peers)
}

// In some order, `plan` has `before`, and the parts that are kept among those of `labels`.
spec fn Cut.has_parts(self, labels: [u32], before: [Size], plan: [Size]) -> Bool {
  opaque

  every record: Size {
    plan.count_of(record)
      == before.count_of(record)
        + if is_among(@label(record), labels) and @keeps(@label(record)) {
          @members.count_of(record)
        } else {
          0
        }
  }
}

proof fn Cut.all_parts(self, tally: Tally, before: [Size], plan: [Size], peers: [List<Size>]) {
  require tally.is_of(@members, @column, @tier), @gives(peers), @has_parts(tally.seen, before, plan)
  claim adds_kept(plan, before, @members, peers, @min_size)
}

// `plan` starts with `before`. Each part that's kept is at its first slot, and no slot is spare.
spec fn Cut.has_slots(
  self,
  labels: [u32],
  before: [Size],
  plan: [Size],
  first_slot: [Int],
) -> Bool {
  opaque

  before.is_prefix_of(plan)
    and (every label in labels {
      if @keeps(label) {
        label < first_slot.size
          and every i, member in @part(label) { plan.get(first_slot[label] + i) == member }
      }
    })
    and every slot in before.size..plan.size {
      label = @label(plan[slot])
      is_among(label, labels)
        and @keeps(label)
        and 0 <= label < first_slot.size
        and first_slot[label] <= slot < first_slot[label] + @part(label).size
    }
}

// After `done` members, `records` agrees with the plan wherever its label's next slot has passed.
spec fn Cut.is_filled(
  self,
  done: Int,
  start: Int,
  plan: [Size],
  first_slot: [Int],
  records: [Size],
  next_slot: [Int],
) -> Bool {
  opaque

  0 <= done <= @members.size
    and records.size == plan.size
    and next_slot.size == first_slot.size
    and (every label, first in first_slot {
      if @keeps(label) {
        next_slot[label] == first + labeled(@members[..done], @column, @tier, label).size
      }
    })
    and every slot, record in plan {
      records[slot] == record
        or (slot >= start and next_slot.get(@label(record)) is some(next) and slot >= next)
    }
}

proof fn Cut.all_filled(
  self,
  tally: Tally,
  before: [Size],
  plan: [Size],
  first_slot: [Int],
  records: [Size],
  next_slot: [Int],
) {
  require @has_slots(tally.seen, before, plan, first_slot)
  require @is_filled(@members.size, before.size, plan, first_slot, records, next_slot)
  claim records == plan
}

spec fn Cut.dropped(self, records: [Size]) -> List<Size> {
  records.filter(record => not @keeps(@label(record)))
}

// What's lost by those of the records that are kept, and have one of these labels.
spec fn Cut.loss_under(self, labels: [u32], records: [Size]) -> Int {
  records.sum(record => if is_among(@label(record), labels) and @keeps(@label(record)) {
    @column.loss_of(record, @tier)
  } else {
    0
  })
}

// The records under one label all lose the same.
proof fn Cut.one_more_loss(self, labels: [u32], at: Int, records: [Size]) {
  require 0 <= at < labels.size,
    not is_among(labels[at], labels[..at]),
    0 <= @tier < @column.tiers.size

  spec label = labels[at]
  spec each_loses = @column.tiers[@tier].losses.get(label) else 0
  claim @loss_under(labels[..at + 1], records)
    == @loss_under(labels[..at], records)
      + if @keeps(label) { labeled(records, @column, @tier, label).size * each_loses } else { 0 }

  if records.size > 0 { @one_more_loss(labels, at, records[..records.size - 1]) }
}

spec fn Cut.loss(self) -> Int {
  @members.sum(record => if @keeps(@label(record)) { @column.loss_of(record, @tier) } else { 0 })
}

proof fn Cut.all_labels_seen(self, tally: Tally) {
  require tally.is_of(@members, @column, @tier)
  claim @loss_under(tally.seen, @members) == @loss()
  claim if every label in tally.seen { @keeps(label) } { @dropped(@members).size == 0 }
}

// A preview can be added up one group at a time.
proof fn Groups.preview_by_group(self, group: Int, cut: Cut) {
  require @has_cut(group, cut)

  spec before = @records[..start_of(group, @ends)]
  spec after = @records[..start_of(group + 1, @ends)]
  claim @dropped(after, cut.column, cut.tier)
    == @dropped(before, cut.column, cut.tier) + cut.dropped(cut.members)
  claim @dropped(after, cut.column, cut.tier).size <= @dropped(@records, cut.column, cut.tier).size
  claim @loss_after(after, cut.column, cut.tier)
    == @loss_after(before, cut.column, cut.tier) + cut.loss()

  @parts_are_peers(group, cut)
}
