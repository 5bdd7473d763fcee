test "a log that has fallen behind gets the newest lines, and is told how many it missed" {
  (added, missed) = each((0, 0), (1000, 0), (1001, 1), (2500, 1500))
  var backlog = Backlog.new(), given = List<Text>(), expected = List<Text>()
  for number in 0..added { backlog.add("message {number}") }
  while backlog.next() is some(:ok(line)) { given.push(line.unquoted()) }

  if missed > 0 {
    expected.push("messages dropped while the log wasn't read: {missed}")
  }

  for number in missed..added { expected.push("message {number}") }
  expect given == expected and backlog.next() is none
  backlog.close()
  expect backlog.next() is some(:done)
}
