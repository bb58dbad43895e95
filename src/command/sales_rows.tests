// Every row of a sales file is counted, or the file is refused.
import server/scenarios { CommandResult, run_command, write_file }
import ../main {
  declared, filed, owed, period_totals, refused, run_on, with_tool, write_dated_sales, write_sales,
  year_arguments,
}

fn write_notes(notes: [Str; 3], ending: Str, heading: Str = "note") {
  lines: List<Text> = [
    "market,product,units,month,{heading}",
    "Northland,speaker,7000,2026-01,{notes[0]}",
    "Northland,speaker,3000,2026-01,{notes[1]}",
    "Northland,speaker,2000,2026-01,{notes[2]}",
  ]
  write_file("sales", lines.join(ending) + ending)
}

fn refused_break(line: Int) -> CommandResult {
  refused("sales: a cell holds a line break, on line {line} (a row has to be on one line)")
}

// A quote that opens a cell, or one that closes it, can be on any line.
table Note | text: Str        | is_broken: Bool | is_stray: Bool {
  empty    | ""               | false           | false
  word     | "web"            | false           | false
  comma    | `"web, shop"`    | false           | false
  quote    | `""""`           | false           | false
  lf       | "\"a\nb\""       | true            | false
  crlf     | "\"a\r\n\r\nb\"" | true            | false
  cr       | "\"a\rb\""       | true            | false
  ditto    | `"`              | false           | true
  opening  | `"web`           | false           | true
  closing  | `shop"`          | false           | true
}

data NotedRow { before: Note, units: u8, after: Note, follows_blank_line: Bool }

test "a month that can't be filed is refused, but only with --year" with scenarios {
  malformed = "sales: month: must be a year and month, such as 2026-01, on line 3"
  (month, why) = each(
    ("2025-12", "market Northland: it has sales of speaker in 2025-12, which is in another year"),
    ("2026-13", malformed),
    ("2026-3", malformed),
    ("", "sales: the month is missing, on line 3"),
  )
  with_tool(() => {
    write_dated_sales("Northland,speaker,11995,2026-01\nNorthland,speaker,5,{month}")
    expect run_command("{year_arguments} north") == refused(why)
    expect owed("north") == [2875.88]
  })
}

test "a year needs a month column, and its returns need a known product" with scenarios {
  with_tool(() => {
    write_sales("Northland,speaker,5")
    expect run_command("{year_arguments} north")
      == refused("sales: month: there's no column with this name, on line 1")

    write_dated_sales("Northland,radio,-5,2026-01")
    expect run_command("{year_arguments} north")
      == refused("market Northland: it has sales of radio, which isn't among the products")

    write_dated_sales("Northland,speaker,-5,2026-01")
    expect run_on("north") == refused("sales: units: can't be negative, on line 2")
  })
}

test "a cell with a line break is refused, so that ditto marks can't swallow a row" with scenarios {
  ending = each("\n", "\r\n")
  two_lines = "\"web,{ending}shop\""
  with_tool(() => {
    write_notes(["web", `"`, `"`], ending)
    expect run_on("north") == refused_break(3)
    expect run_command("{year_arguments} north") == refused_break(3)

    write_notes(["web", `"`, `"web, shop"`], ending)
    expect run_on("north") == refused_break(3)

    write_notes([two_lines, `""""`, `""""`], ending)
    expect run_on("north") == refused_break(2)

    write_notes(["", "", ""], ending, heading: two_lines)
    expect run_on("north") == refused_break(1)
  })
}

test "quoted cells are read within one line, and a stray quote is refused as that" with scenarios {
  ending = each("\n", "\r\n")
  with_tool(() => {
    write_notes([`"web, shop"`, `""""`, `""""`], ending)
    expect owed("north") == [2875.88] and period_totals(filed("north")[0]) == [2875.88]

    write_notes(["web", `"`, "web"], ending)
    expect run_on("north") == refused("sales: a quote isn't closed, on line 3")
  })
}

test "every row of sales is counted, or the file is refused" (
  drawn: [NotedRow?; 4],
  has_mark: Bool,
  uses_crlf: Bool,
  ends_last_line: Bool,
) with scenarios {
  rows = drawn.filter_map(row => row)
  var lines: List<Text> = [`"before",market,product,units,month,after`]
  var first_break: Int? = none, has_stray = false
  for row in rows {
    if row.follows_blank_line { lines.push("") }
    lines.push("{row.before.text},Northland,speaker,{row.units},2026-01,{row.after.text}")
    for note in [row.before, row.after] {
      if first_break is not none or has_stray { break }
      if note.is_broken { first_break = lines.size }
      has_stray = note.is_stray
    }
  }

  if ends_last_line { lines.push("") }
  mark = if has_mark { "\u{feff}" } else { "" }
  with_tool(() => {
    write_file("sales", mark + lines.join(if uses_crlf { "\r\n" } else { "\n" }))
    ended = run_on("north")
    if first_break is some(line) {
      expect ended.exit_code == 1 and ended.stdout == ""
      expect ended.stderr.contains("sales: ") and ended.stderr.contains("on line {line}")
    } else if has_stray {
      expect ended.exit_code == 1 and ended.stdout == ""
    } else {
      counted = declared("north")[0].unit_fees.sum(row => row.units)
      expect counted == rows.sum(row => Int(row.units))
    }
  })
}
