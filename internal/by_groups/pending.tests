test "a field is still to be tried unless it failed" {
  fields: List<Size> = [0, 2, 3, 7]
  failed = fields.filter(_ => each(true, false))
  group = Pending { members: [], fields_to_try: Frozen.of(fields) }
  expect group.fields_left(failed).value == fields.filter(field => not failed.has(field))
}
