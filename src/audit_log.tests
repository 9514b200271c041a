import tasks
import ./samples {
  critical, day, keyboard, log_header, log_of, minor, no_rows, screen_reader, shop,
}

fn read_log(text: Str) -> List<Entry> { parse(shop(), "log", text) }

fn refusal(text: Str) -> Text {
  _ = read_log(text) catch e { return "{e}" }
  "accepted"
}

const every_event: [Str] = [
  "2027-01-01,found,/cart,header,2.1.1,Menu,keyboard,minor,,Can't be reached",
  "2027-01-02,claimed,,header,2.1.1,Menu,,,,",
  "2027-01-03,failed,/,header,2.1.1,Menu,screen reader,critical,,",
  "2027-01-04,waived,,header,2.1.1,Menu,keyboard,,2027-01-09,\"Redesign,\nnext week\"",
  "2027-01-05,passed,/help,,2.4.2,,keyboard,,,",
  "2027-01-06,planned,/cart,header,2.1.1,Menu,screen reader,,,",
]

test "each kind of event is read, with its date, its defect and its line" {
  entries = read_log(log_of(every_event))
  expect entries.map(entry => entry.event) == [
    :found(keyboard("/cart"), minor()),
    :claimed(none),
    :failed(screen_reader("/"), critical()),
    :waived("keyboard", Waiver { reason: "Redesign, next week", until: day(9) }),
    :passed(keyboard("/help")),
    :planned(screen_reader("/cart")),
  ]

  expect entries.map(entry => entry.date) == day(1).through(day(6))
  expect entries[0].subject == Subject.new(:component("header"), "2.1.1", "Menu")
  expect entries[4].subject == Subject.new(:page("/help"), "2.4.2", "")
  expect entries[4].source == "log:7"
}

test "a spreadsheet's export is read, with its own columns and its empty rows" {
  text = "\u{feff}Event;Date;Auditor;Page;Component;Criterion;Element;Setup;Severity;Until;Note\r\n"
    + ";;;;;;;;;;\r\n"
    + "Found; 2027-01-01;Pop, Ioana;/CART;;1.1.1;logo, small;Keyboard;Minor; ;\r\n"
  expect read_log(text) == [
    Entry {
      date: day(1),
      subject: Subject.new(:page("/cart"), "1.1.1", "logo, small"),
      event: :found(keyboard("/cart"), minor()),
      source: "log:3",
    },
  ]
}

test "a log needs every column, and needn't have any rows" {
  expect read_log(log_header + each("", "\n", "\n\n")).is_empty()
  expect refusal(log_of(no_rows).replace("until", "untill")) == `log:1: there's no column "until"`
  expect refusal("") == `log:1: there's no column "date"`
}

test "a missing column is named, on the header's own line, whatever the separator" {
  header = log_of(no_rows).replace(",", each(",", ";", "\t", "|"))
  expect read_log(header).is_empty()
  expect refusal("\n" + header.replace("date", "data")) == `log:2: there's no column "date"`
  expect refusal("\n" + header.replace("note", "nota")) == `log:2: there's no column "note"`
}

test "a mistake in a row is refused, with its line" {
  (row, reason) = each(
    ("2027-02-30,claimed,/,,1,,,,,", `"date" has to be a date such as 2027-01-31`),
    (
      "2027-01-02,fixed,/,,1,,,,,",
      `"fixed" isn't found, failed, passed, claimed, waived or planned`,
    ),
    ("2027-01-02,claimed,,,1,,,,,", "the page and the component are both blank"),
    ("2027-01-02,claimed,/,,,,,,,", "the criterion is blank"),
    ("2027-01-02,claimed,/x,header,1,,,,,", `the site has no page "/x"`),
    ("2027-01-02,claimed,/,heder,1,,,,,", `the site has no component "heder"`),
    ("2027-01-02,claimed,/,,1,,mouse,,,", `the site has no setup "mouse"`),
    ("2027-01-02,failed,/,,1,,keyboard,huge,,", `the site has no severity "huge"`),
    ("2027-01-02,found,/,,1,,keyboard,,,", "the severity is blank"),
    ("2027-01-02,passed,/,,1,,,,,", "the setup is blank"),
    ("2027-01-02,passed,,header,1,,keyboard,,,", "the page is blank"),
    ("2027-01-02,planned,/,,1,,,,,", "the setup is blank"),
    ("2027-01-02,planned,,header,1,,keyboard,,,", "the page is blank"),
    ("2027-01-02,planned,/,,1,,keyboard,,2027-02-01,", `only a waiver can have an "until"`),
    ("2027-01-02,claimed,/,,1,,,,2027-02-01,", `only a waiver can have an "until"`),
    ("2027-01-02,waived,/,,1,,,,,", "the note is blank"),
    ("2027-01-02,waived,/,,1,,,,March,why", `"until" has to be a date such as 2027-01-31`),
    ("2027-01-02,waived,/,,1,,,,2027-01-01,why", "the waiver ends before its own date"),
    (
      "2027-01-02,waived,/,header,1,,,,,why",
      "a component's waiver covers all its pages, so leave the page blank",
    ),
    ("2027-01-02,claimed,/", "a row has a different number of cells than the header"),
    ("2027-01-02,claimed,/,,1,,,,,a,b", "a row has a different number of cells than the header"),
  )

  expect refusal(log_of([every_event[0], row])) == "log:3: {reason}"
}

test "a row with any of its cells left blank is read or refused, and never skipped" {
  cells = "2027-01-01,waived,/,header,2.1.1,Menu,keyboard,minor,2027-01-09,why".split(',').list()

  // Each bit says whether a cell is kept.
  for kept in 1..1 << 10 {
    row = List.filled_by(cells.size, at => if ((kept >> at) & 1) == 1 { cells[at] } else { "" })
    entries = read_log(log_of([every_event[0], row.join(","), every_event[1]])) catch e {
      expect e is Refused(refused) and refused.source == "log:3"
      continue
    }

    expect entries.map(entry => entry.source) == ["log:2", "log:3", "log:4"]
  }
}

test "a log that isn't well-formed CSV is refused, with its line" {
  expect refusal(log_of([every_event[0], `2027-01-02,claimed,/,,1,,,,,"Done`, every_event[1]]))
    == "log:3: a quote isn't closed"
  expect refusal(log_of(no_rows).replace("note", "note,Date"))
    == "log:1: two columns have the same name"
}

test "a damaged log is read or refused, with no panic or hang" (position: u16, new_byte: u8?) {
  var damaged = log_of(every_event).into_bytes()
  index = Int(position) % damaged.size
  if new_byte is some(byte) { damaged[index] = byte } else { damaged.truncate(index) }
  limits = tasks.Limits { cpu: :total(1s), memory: 1 << 28 }
  _ = tasks.isolated(limits: limits, () => refusal(damaged.utf8_lossy()))
}

test "two stray quotes can't make a row part of an earlier one's note" {
  (first_note, second_note) = each((`"Fine now, says Ana`, `On the 13"`), (`"`, `"`))
  log = log_of([
    "2027-01-01,found,/,,1.1.1,Logo,keyboard,minor,,",
    "2027-01-02,passed,/,,1.1.1,Logo,keyboard,,,{first_note}",
    "2027-01-03,failed,/,,1.1.1,Logo,keyboard,critical,,{second_note}",
  ])

  expect refusal(log) == "log:3: a quote is left open, and takes in a later row"
}

// These are the cells of a header and four rows. The last column isn't one of the log's own.
const sample_rows: [Str] = [
  "date|event|page|component|criterion|element|setup|severity|until|note|auditor",
  "2027-01-01|found|/cart|header|2.1.1|Menu|keyboard|minor||No focus|Ana",
  "2027-01-02| Claimed ||header|2.1.1|Menu|||||",
  "2027-01-03|passed|/||2.4.2||keyboard||||Ioana",
  "2027-01-04|waived|/||2.4.2||||2027-01-09|Redesign|",
]

// Returns the cells of these rows, with that many columns moved from their start to their end.
fn cells_of(moved: Int, rows: [Str] = sample_rows) -> List<List<Text>> {
  rows.map(row => {
    cells: List<Text> = row.split('|').map(cell => "{cell}")
    cells[moved..] + cells[..moved]
  })
}

// Passes on the text of these rows with each pair of quotes that could start a cell and end one.
fn with_stray_quotes(clean: [List<Text>], separator: Str, line_end: Str, check: fn(Str)) {
  width = clean[0].size
  for opens in 0..clean.size * width {
    for closes in opens..clean.size * width {
      var cells = copy clean
      cells[opens / width][opens % width].insert(0, `"`)
      cells[closes / width][closes % width].add(`"`)
      check(cells.map(row => row.join(separator)).join(line_end))
    }
  }
}

// `rows` is a header, and then a row for each day from the first.
fn expect_no_row_is_hidden(rows: [Str], moved: Int, separator: Str, line_end: Str) {
  with_stray_quotes(cells_of(moved, rows), separator, line_end, text => {
    entries = read_log(text) catch _ { return }
    expect entries.map(entry => entry.date) == day(1).through(day(rows.size - 1))
  })
}

test "wherever two stray quotes are, each row is read or the log is refused" {
  (separator, line_end) = each((",", "\n"), (";", "\r\n"))
  expect_no_row_is_hidden(sample_rows, each(0..11), separator, line_end)
}

test "two stray quotes can't hide a planned row either" {
  rows = [
    sample_rows[0],
    "2027-01-01|planned|/cart|header|2.1.1|Menu|keyboard||||",
    "2027-01-02| Planned |/||2.4.2||keyboard||||Ana",
    "2027-01-03|passed|/||2.4.2||screen reader||||",
  ]

  (separator, line_end) = each((",", "\n"), (";", "\r\n\r\n"))
  expect_no_row_is_hidden(rows, each(0..11), separator, line_end)
}

test "wherever two stray quotes are, a row that makes no sense is still refused" {
  nonsense = "?|?|?|?|?|?|?|?|?|?|?"
  rows: List<Str> = each(
    [sample_rows[0], sample_rows[1], nonsense],
    [sample_rows[0], nonsense, nonsense, sample_rows[2]],
  )
  (separator, line_end) = each((",", "\n"), (";", "\r\n\r\n"))
  with_stray_quotes(cells_of(each(0..11), rows), separator, line_end, text => {
    expect read_log(text) fails Refused { .. }
  })
}

test "wherever two stray quotes are, a log's only row isn't lost" {
  rows = cells_of(each(0..11), sample_rows[..2])
  with_stray_quotes(rows, ",", "\n", text => {
    entries = read_log(text) catch _ { return }

    // README.md tells of this one, which looks like a heading on two lines.
    expect entries.size == 1 or text.contains("\"{rows[0][10]}\n{rows[1][0]}\"")
  })
}

test "two rows in a cell are refused, even with a row of the wrong width between them" {
  log = log_of([`2027-01-01,found,/,,1,,keyboard,minor,,"`, "?,?,?", `?,?,?,?,?,?,?,?,?,"`])
  expect refusal(log) == "log:2: a quote is left open, and takes in a later row"
}

test "a cell whose only line is a planned row is refused" {
  note = "\"\n2027-01-02,planned,/,,1,,keyboard,,,,\n\""
  log = log_of(["2027-01-01,found,/,,1,{note},keyboard,minor,,,Ana"])
    .replace("note", "note,auditor")
  expect refusal(log) == "log:2: a quote is left open, and takes in a later row"
}

test "a cell that says planned is accepted unless it lines up as a planned row" {
  element = each(
    "\n2027-01-02,,planned,,1,,keyboard,,,\n",
    "\n2027-01-02,planned,/,,1,,keyboard,,,,\n",
    "\nMonday,planned,/,,1,,keyboard,,,\n",
    "Logo\n2027-01-02,planned,/,,1,,keyboard,,,\n",
  )

  expect refusal(log_of(["2027-01-01,found,/,,1,\"{element}\",keyboard,minor,,"])) == "accepted"
}

test "a row of the wrong width is only blamed on a quote if it has a date and a result inside" {
  wrong_width = "a row has a different number of cells than the header"
  (event, reason) = each(
    ("failed", "a quote is left open, and takes in a later row"),
    ("planned", wrong_width),
    ("?", wrong_width),
  )

  log = log_of([`2027-01-01,found,/,,1,,keyboard,minor,,"`, "2027-01-02,{event},/,,1,,,,,\",extra"])
  expect refusal(log) == "log:2: {reason}"
}

test "a heading can have a line break or the separator, but not both" {
  (heading, answer) = each(
    ("a\nb;c", "accepted"),
    ("a,b", "accepted"),
    ("a{each("\n", "\r\n", "\r")}b,c", "log:1: a quote is left open, and takes in a later row"),
  )

  expect refusal(log_of(no_rows).replace("note", "note,\"{heading}\"")) == answer
}

test "a note may have several lines, and mention dates and results" {
  note = each(
    "History:\n2026-10-05, found\n2026-11-16, failed",
    "Seen on:\n/a, /b, /c, /d, /e, /f, /g, /h, /i, /j, /k, 2026-10-05",
    "Seen on:\n/a, /b, /c, /d, /e, /f, /g, /h, /i, /j, /k, failed",
    "Rollout:\n2026-10-05, planned, /a, /b, /c, /d, /e, /f, /g, /h, /i, /j, /k",
    "Seen on:\n/a, /b, /c, /d, /e, /f, /g, /h, /i\n",
    "Corrects 2026-10-05,2026-10-06,found,/,,1.1.1,Logo,keyboard,minor,,",
  )

  expect read_log(log_of([`2027-01-01,found,/,,1,,keyboard,minor,,"` + note + `"`])).size == 1
}

test "a cell is read as it looks, whatever invisible characters are around it" {
  invisible = each("\u{ad}", "\u{200b}", "\u{200e}", " \u{feff} ")
  rows = cells_of(0) + [List.filled(11, Text(""))]
  pasted = rows.map(row => row.map(cell => invisible + cell + invisible))
  expect read_log(pasted.map(row => row.join(",")).join("\n"))
    == read_log(rows.map(row => row.join(",")).join("\n"))
}

test "a log isn't refused for a blank first line, or for the names of its other columns" {
  header = "date;event;page;component;criterion;element;setup;severity;until;note"
  row = "2027-01-01;found;/;;1.1.1;Logo;keyboard;minor;;"
  text = each(
    "\n{header}\n{row}\n",
    "\"Auditor's\nname\";{header}\nAna;{row}\n",
    "{header};Screenshot;Screenshot\n{row};a.png;b.png\n",
  )

  expect read_log(text).map(entry => entry.event) == [:found(keyboard("/"), minor())]
}

// What another column may be called, or may hold.
table Other  | text: Str {
  blank      | ""
  word       | "Screenshot"
  same_word  | "screenshot "
  two_lines  | "Auditor's\nname"
  commas     | "a,b,c,d,e,f,g,h,i,j,k,l,m,n,o,p"
  semicolons | "a;b;c;d;e;f;g;h;i;j;k;l;m;n;o;p"
  quoted     | `the "13" inch`
}

data OtherColumn { at: u8, heading: Other, cell: Other }

data Layout {
  has_semicolons: Bool,
  has_byte_order_mark: Bool,
  blank_lines: Few,  // before the header
  empty_rows: Few,   // before the header too
  others: List<OtherColumn>,
}

type Few = Int where 0 <= it <= 2

test "a log's entries don't depend on its separator, its start or its other columns" (
  layout: Layout,
) {
  var rows = cells_of(0)
  for other in layout.others {
    at = Int(other.at) % (rows[0].size + 1)
    for n, edit row in rows {
      row.insert(at, if n == 0 { other.heading.text } else { other.cell.text })
    }
  }

  var writer = csv.Writer.for_programs(if layout.has_semicolons { ';' } else { ',' })
  for _ in 0..layout.empty_rows { writer.write_row(List.filled(rows[0].size, Text(""))) }
  for row in rows { writer.write_row(row) }
  start = if layout.has_byte_order_mark { "\u{feff}" } else { "" }
  text = start + "\r\n".repeat(layout.blank_lines) + writer.take_text()

  plain = sample_rows.map(row => row.replace("|", ",")).join("\n")
  expect read_log(text).map(entry => Entry { ..entry, source: "" })
    == read_log(plain).map(entry => Entry { ..entry, source: "" })
}

// Returns a log of one row that has these other columns, with that many columns moved to its end.
fn with_columns(event: Str, headings: Str, cells: Str, moved: Int = 0) -> Text {
  header = "{log_header.replace(",", "|")}|{headings}"
  only_row = "2027-01-01|{event}|/||2.4.2||keyboard|minor||why|{cells}"
  cells_of(moved, [header, only_row]).map(row => row.join(",")).join("\n")
}

test "whatever is typed over a planned row's status is refused" (drawn: List<u8>, moved: u8) {
  letters = drawn.map(n => "{Char('a' + n % 26)}").join("")
  for typed in EventName.all.map(event => "{event.name}{letters}") + ["fixed", "open?{letters}"] {
    if typed == "waived" { continue }
    log = with_columns("planned", "status|last_failed", "{typed}|2026-12-01", Int(moved) % 12)
    expect refusal(log).starts_with("log:2: a planned row can't have the status ")
  }
}

test "a planned row may have a status that a sheet prints, in any case, or none" {
  status = each("", " ", "open", "unverified", "waived", " OPEN ", "Unverified", "\u{200b}Waived")
  expect refusal(with_columns("planned", "status|last_failed", "{status}|2026-12-01")) == "accepted"
}

test "a status is checked however its heading is spelled, and in each column of that name" {
  (headings, cells) = each(
    (" Status|LAST_FAILED", "passed|"),
    ("status|last_failed|status", "open|2026-12-01|passed"),
    ("status|last_failed|status", "passed|2026-12-01|open"),
  )

  expect read_log(with_columns("Planned", headings, cells)) fails Refused { source: "log:2", .. }
}

test "a status is ignored in other rows, and in a log that isn't a sheet" {
  event = each("found", "failed", "passed", "claimed", "waived")
  expect refusal(with_columns(event, "status|last_failed", "done|2026-12-01")) == "accepted"
  expect refusal(with_columns("planned", each("status", "last_failed"), "passed")) == "accepted"
}

test "a sheet's last_failed changes nothing, even if a spreadsheet has rewritten it" {
  event = each(EventName.all).name
  last_failed = each("2027-01-01", "2027-01-04", "01.01.2027", "")
  expect read_log(with_columns(event, "last_failed", last_failed))
    == read_log(with_columns(event, "auditor", ""))
}
