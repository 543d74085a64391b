import system { FakeLog, FakeStdout }

test "the demo publishes decades and counties, without the 97-year-old" {
  var stdout = FakeStdout.new()
  code = with Console = edit stdout, Log = FakeLog.new() { main() }
  expect code == 0
  expect csv.rows(stdout.out.utf8_lossy(), ',').map(row => row.join("|")) == [
    "age|town|diagnosis",
    "30 to 39|Deschutes County|asthma",
    "30 to 39|Deschutes County|flu",
    "30 to 39|Deschutes County|flu",
    "30 to 39|Deschutes County|migraine",
    "40 to 49|Ada County|asthma",
    "40 to 49|Ada County|flu",
    "40 to 49|Ada County|migraine",
    "50 to 59|Marion County|diabetes",
    "50 to 59|Marion County|flu",
    "50 to 59|Marion County|gout",
  ]
}
