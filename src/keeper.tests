test "a job runs as its owner, with the owner's groups alone" {
  ann = Account { user: 1000, group: 100, groups: [20, 30] }
  user = user_to_become(ann, current: 0) else panic("it would run as root")
  expect user.id == 1000 and user.group == 100 and user.groups == [20, 30]
  expect user_to_become(ann, current: 1000) is none
}

test "a job that was submitted by another job gets its own token" {
  [only] = variables(Map.of_pairs([("MEMSCHED_RUN", "outer")]), "inner") else panic("not just one")
  expect only.value == "inner"
}
