// The records that could be released at some combination of tiers, arranged by group.
//
// Making a field finer can only split groups, so the search gets each combination's groups from the
// last one's, in a pass over a single column.

part proofs/groups

import ../column { Column }
import ../proofs/lists { each_position_once, positions }

// `records` has the members of one group after another, and `ends` has where each group ends.
// Outliers are left out, since no finer tier can bring one back.
pub type Groups {
  pub readonly records: List<Size>,
  ends: List<Size>,
  pub readonly min_size: Int,
  // For each record in the table, the records that no split has parted it from.
  pub readonly peers: ProofOnly<List<List<Size>>>,
}
  claim are_groups(@records, @ends, @peers)
  claim has_each_kept_once(@records, @peers, @min_size)
  claim are_large(@ends, @min_size)

// What a split would do: who becomes an outlier, and what the others lose in that column.
pub data Preview { outliers: List<Size>, loss: Int }

// Starts with the whole table as one group.
pub fn Groups.new(record_count: Size, min_size: Int) -> Groups {
  claim result.min_size == min_size and result.peers.size == record_count
  claim every others in result.peers { others == positions(record_count) }

  peers: ProofOnly<List<List<Size>>> =
    proof_only(positions(record_count).map(_ => positions(record_count)))
  if record_count < min_size { return Groups { records: [], ends: [], min_size, peers } }
  records = List.filled_by(record_count, at => Size(at))
  Groups { records, ends: [record_count], min_size, peers }
}

// Splits each group by the column's labels at this tier, and drops the parts that are too small.
pub fn Groups.split(self, column: Column, tier: Size) -> Groups {
  spec peers = @peers_after(column, tier)

  claim result.min_size == @min_size and result.peers == peers

  var records = List<Size>(), ends = List<Size>(), tally = Tally.new(column, tier)
  var next_slot = List.filled(tally.counts.size, 0)
  records.reserve(@records.size)
  for group in 0..@ends.size {
    invariant adds_kept(records, [], @records[..start_of(group, @ends)], peers, @min_size)

    members = @members(group)
    tally.count(members, column, tier)
    spec cut = Cut { members, column, tier, min_size: @min_size }
    proof @parts_are_peers(group, cut)
    tally.place(
      members,
      @min_size,
      edit next_slot,
      edit records,
      edit ends,
      proof_only(cut),
      proof_only(peers),
    )
  }

  proof @outliers_stay_out(records, column, tier)
  Groups { records, ends, min_size: @min_size, peers: proof_only(peers) }
}

// Says what `split` would do, without moving any record. Returns none as soon as it has found too
// many outliers.
pub fn Groups.preview(self, column: Column, tier: Size, max_outliers: Int) -> Preview? {
  spec dropped = @dropped(@records, column, tier)

  claim if max_outliers >= 0 { (result is none) == (dropped.size > max_outliers) }
  claim if result is some(preview) {
    preview.outliers == dropped and preview.loss == @loss_after(@records, column, tier)
  }

  var outliers = List<Size>(), loss = 0, tally = Tally.new(column, tier)
  losses = column.tiers[tier].losses
  for group in 0..@ends.size {
    invariant start_of(group, @ends) <= @records.size
    invariant outliers == @dropped(@records[..start_of(group, @ends)], column, tier)
    invariant loss == @loss_after(@records[..start_of(group, @ends)], column, tier)
    invariant outliers.size <= max(max_outliers, 0)

    members = @members(group)
    tally.count(members, column, tier)
    spec cut = Cut { members, column, tier, min_size: @min_size }
    spec loss_before = loss
    spec outliers_before = outliers
    proof @preview_by_group(group, cut)
    var has_outliers = false
    for at, label in tally.seen {
      invariant loss == loss_before + cut.loss_under(tally.seen[..at], members)
      invariant has_outliers or every done in tally.seen[..at] { cut.keeps(done) }

      proof cut.one_more_loss(tally.seen, at, members)
      count = tally.counts[label]
      if count < @min_size { has_outliers = true } else { loss += count * losses[label] }
    }

    proof cut.all_labels_seen(tally)
    if not has_outliers { continue }
    for at, label in tally.labels {
      invariant outliers == outliers_before + cut.dropped(members[..at])

      if tally.counts[label] < @min_size { outliers.push(members[at]) }
    }

    if outliers.size > max_outliers { return none }
  }

  prove @records[..start_of(@ends.size, @ends)] == @records
  Preview { outliers, loss }
}

// Each record's peers after a split.
pub spec fn Groups.peers_after(self, column: Column, tier: Int) -> List<List<Size>> {
  opaque

  claim result.size == @peers.size
  claim every record, others in @peers {
    result[record] == labeled(others, column, tier, column.label_of(record, tier))
  }

  range_list(0, @peers.size)
    .map(record => labeled(@peers.get(record) else [], column, tier, column.label_of(record, tier)))
}

pub spec fn labeled(records: [Size], column: Column, tier: Int, label: Int) -> List<Size> {
  records.filter(record => column.label_of(record, tier) == label)
}

pub spec fn has_enough_peers(record: Int, peers: [List<Size>], min_size: Int) -> Bool {
  0 <= record < peers.size and peers[record].size >= min_size
}

// Those of the records that a split makes outliers.
pub spec fn Groups.dropped(self, records: [Size], column: Column, tier: Int) -> List<Size> {
  records.filter(record => not has_enough_peers(record, @peers_after(column, tier), @min_size))
}

// What the others then lose in that column.
pub spec fn Groups.loss_after(self, records: [Size], column: Column, tier: Int) -> Int {
  records.sum(record => if has_enough_peers(record, @peers_after(column, tier), @min_size) {
    column.loss_of(record, tier)
  } else {
    0
  })
}

// The members of each group.
pub fn Groups.lists(self) -> List<List<Size>> {
  claim @are_listed_in(result)

  var lists = List<List<Size>>()
  for group in 0..@ends.size {
    invariant every record: Size {
      lists.sum(members => members.count_of(record))
        == @records[..start_of(group, @ends)].count_of(record)
    }

    lists.push(@members(group))
  }

  lists
}

// Each record that has enough peers is in one list, which is just those peers.
pub spec fn Groups.are_listed_in(self, lists: [List<Size>]) -> Bool {
  (every members in lists { members.size >= @min_size and is_group(members, @peers) })
    and every record: Size {
      lists.sum(members => members.count_of(record))
        == Int(has_enough_peers(record, @peers, @min_size))
    }
}

fn Groups.members(self, group: Size) -> [Size] {
  start = if group == 0 { 0 } else { @ends[group - 1] }
  @records[start..@ends[group]]
}

// The labels of one group: each member's, the distinct ones, and how often each label occurs.
type Tally { labels: List<u32>, seen: List<u32>, counts: List<Int> }
  claim every label, count in @counts { count == 0 or is_among(label, @seen) }

fn Tally.new(column: Column, tier: Size) -> Tally {
  Tally { labels: [], seen: [], counts: List.filled(column.tiers[tier].losses.size, 0) }
}

// Clears only the counts that the last group used, so that a small group takes little time.
fn Tally.count(edit self, members: [Size], column: Column, tier: Size) {
  claim @counts.size == old @counts.size
  claim @is_of(members, column, tier)

  for label in @seen { @counts[label] = 0 }

  @seen.clear()
  @labels.clear()
  for at, record in members {
    invariant @labels.size == at
      and every i, label in @labels { label == column.label_of(members[i], tier) }

    @labels.push(column.label(record, tier))
  }

  for at, label in @labels {
    invariant every other, count in @counts { count == @labels[..at].count(each => each == other) }
    invariant every done in @labels[..at] { is_among(done, @seen) }
    invariant every j, other in @seen {
      other < @counts.size and @counts[other] > 0 and every i in 0..j { @seen[i] != other }
    }

    if @counts[label] == 0 { @seen.push(label) }
    @counts[label] += 1
  }
}

// Adds each part of the counted group that's large enough to `records`, and its end to `ends`.
// `next_slot` is scratch space, with an item for each label.
fn Tally.place(
  self,
  members: [Size],
  min_size: Int,
  edit next_slot: List<Int>,
  edit records: List<Size>,
  edit ends: List<Size>,
  cut: ProofOnly<Cut>,
  peers: ProofOnly<List<List<Size>>>,
) {
  proved require cut.members == members and cut.min_size == min_size and cut.gives(peers)
  proved require @is_of(members, cut.column, cut.tier) and next_slot.size == @counts.size
  proved require are_groups(records, ends, peers) and are_large(ends, min_size)
  claim next_slot.size == @counts.size
  claim are_groups(records, ends, peers)
  claim are_large(ends, min_size)
  claim adds_kept(records, old records, members, peers, min_size)

  // This is what `records` will be once its new slots are filled.
  spec var plan = records
  for at, label in @seen {
    invariant plan.size == records.size and (old records).is_prefix_of(records)
    invariant cut.has_slots(@seen[..at], old records, plan, next_slot)
    invariant cut.has_parts(@seen[..at], old records, plan)

    if @counts[label] < min_size { continue }
    next_slot[label] = records.size
    records.grow_by(@counts[label], 0)
    proof cut.one_more_group(label, plan, ends, peers, records.size)
    spec plan = plan + cut.part(label)
    ends.push(records.size)
  }

  spec first_slot = next_slot
  for at, label in @labels {
    // Each member goes to the slot that the plan has it in.
    invariant cut.is_filled(at, (old records).size, plan, first_slot, records, next_slot)

    if @counts[label] < min_size { continue }
    records[next_slot[label]] = members[at]
    next_slot[label] += 1
  }

  proof cut.all_filled(self, old records, plan, first_slot, records, next_slot)
  proof cut.all_parts(self, old records, plan, peers)
}
