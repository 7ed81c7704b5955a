import ./samples { log_file, on }

const usual = Totals { produced_wh: 20_000, light_wh_m2: 6000 }

fn refusal(text: Str) -> Text {
  _ = totals(text, 4000) catch e { return "{e}" }
  "accepted"
}

// Returns the usual log with another row in place of hour 3's.
fn with_row(row: Str) -> Text { log_file(20_000, 6000).replace("\n3,0.0,0.0\n", "\n{row}\n") }

test "a name gives the site and the date" {
  expect parse_name("elm_12_2027-06-21.csv") == Name { site_id: "elm_12", date: on("2027-06-21") }
  expect parse_name(each("elm.csv", "elm_2027-02-30.csv", "elm_2027-06-21.txt")) is none
}

test "hidden files, temporary files and subfolders aren't logs" {
  expect is_log("elm_2027-06-21.csv")
  expect not is_log(each(".elm_2027-06-21.csv", "elm_2027-06-21.csv.part", "old/elm.csv"))
}

test "a log's hours add up" (produced: u16, light: u8) {
  expect totals(log_file(produced, light), 4000)
    == Totals { produced_wh: produced, light_wh_m2: light }
}

test "spaces, other columns and Windows line endings are accepted" {
  expect totals(with_row(" 3, 0 ,0"), 4000) == usual
  expect totals(log_file(20_000, 6000).replace("\n", ",volts\r\n"), 4000) == usual
}

test "a reading just below zero counts as zero" {
  expect totals(with_row("3,-4,-2.5"), 4000) == usual
}

test "an upload that's cut off anywhere is refused, or else has the whole day" {
  whole = log_file(20_000, 6000)
  for size in 0..whole.size {
    expect (totals(whole[..size], 4000) catch _ { usual }) == usual
  }
}

test "a damaged log is refused" {
  expect refusal(with_row("")) == "hour 3 is missing"
  expect refusal(with_row("3,0,0\n3,0,0")) == "hour 3 is repeated"
  expect refusal(with_row("3,8001,0")).contains("over twice")
  bad_row = each("3,,0", "3,NaN,0", "3,-9999,0", "3,0,65535", "24,0,0", "3,1e999,0", "3,0")
  expect refusal(with_row(bad_row)).contains("line 5")
}

test "no damage makes the reader panic" (position: u16, byte: u8) {
  var bytes = log_file(20_000, 6000).into_bytes()
  bytes[Int(position) % bytes.size] = byte
  _ = refusal(bytes.utf8_lossy())
}
