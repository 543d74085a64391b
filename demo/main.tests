import system { FakeLog, FakeStdout }

test "the demo publishes decades and counties, without the 97-year-old" {
  var stdout = FakeStdout.new()
  code = with Console = edit stdout, Log = FakeLog.new() { main() }
  expect code == 0
  expect csv.rows(stdout.out.utf8_lossy(), ',').map(row => row.join("|")) == [
    "age|town|diagnosis",
    "30 to 39|Deschutes County|asthma",
    "30 to 39|Deschutes County|flu",
    "30 to 39|Deschutes County|flu",
    "30 to 39|Deschutes County|migraine",
    "40 to 49|Ada County|asthma",
    "40 to 49|Ada County|flu",
    "40 to 49|Ada County|migraine",
    "50 to 59|Marion County|diabetes",
    "50 to 59|Marion County|flu",
    "50 to 59|Marion County|gout",
  ]
}

fn read_back(rows: [List<Text>]) -> List<List<Text>> {
  var stdout = FakeStdout.new()
  with Console = edit stdout, Log = FakeLog.new() { publish(rows[0], rows[1..]) }
  csv.rows(stdout.out.utf8_lossy(), ',')
}

test "diagnoses that look like formulas are published as they are" {
  changed = patients_csv
    .replace("34,Bend,asthma", "34,Bend,-ve")
    .replace("44,Boise,asthma", "44,Boise,-")
    .replace("52,Salem,gout", "52,Salem,+")

  published = read_back(csv.rows(changed, ','))
  expect published[1] == ["30 to 39", "Deschutes County", "-ve"]
  expect published[5] == ["40 to 49", "Ada County", "-"]
  expect published[8] == ["50 to 59", "Marion County", "+"]
}

test "any text in the header or an unlisted column reads back as it was" {
  pieces = ["", "a", "1", "=", "+", "-", "@", "'", "\"", ",", " ", "\t", "\r", "\n", "\u{feff}"]
  text = each(pieces) + each(pieces)
  record: List<Text> = ["34", "Bend", text]
  rows: List<List<Text>> = [[text, "town", text], record, record, record]
  expect read_back(rows) == rows
}
