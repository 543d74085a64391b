// The groups that a round will try to split, each with the fields that are still worth trying.
//
// A field can't split a group if at each tier no part is large, or too few members are outside the
// one that is. That's then true of any group inside this one, so the field needn't be tried again.
// This only saves time: trying every field on every group would give the same release.

// The groups from one split share their list of fields, which is in rising order.
pub data Pending { members: List<Size>, fields_to_try: Frozen<List<Size>> }

pub fn every_field(count: Size) -> Frozen<List<Size>> {
  Frozen.of(List.filled_by(count, field => Size(field)))
}

// The fields to try inside this group. `failed` has those that couldn't split it, in rising order.
pub fn Pending.fields_left(self, failed: [Size]) -> Frozen<List<Size>> {
  if failed.is_empty() { return @fields_to_try }

  var left = List<Size>(), skipped = 0
  left.reserve(@fields_to_try.size)
  for field in @fields_to_try.value {
    if failed.get(skipped) == field { skipped += 1 } else { left.push(field) }
  }

  Frozen.of(left)
}

pub fn add_pending(
  edit pending: List<Pending>,
  take groups: List<List<Size>>,
  fields_to_try: Frozen<List<Size>>,
) {
  claim members_of(pending) == members_of(old pending) + old groups

  for members in take groups { pending.push(Pending { members, fields_to_try }) }
}

pub spec fn members_of(groups: [Pending]) -> List<List<Size>> { groups.map(group => group.members) }
