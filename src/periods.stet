// Divides a calendar year into the periods that a market's filings cover.
import time { Month, Year }

pub table Frequency | months: Month {
  monthly           | 1
  quarterly         | 3
  yearly            | 12
}

pub data Period { name: Text, last_month: Month }

pub spec fn is_end(month: Int, frequency: Frequency) -> Bool { month % frequency.months == 0 }

pub fn of_year(year: Year, frequency: Frequency) -> List<Period> {
  claim result.size * frequency.months == 12
  claim every at, period in result { period.last_month == (at + 1) * frequency.months }
  claim every period in result { is_end(period.last_month, frequency) }

  List.filled_by(12 / frequency.months, at => Period {
    name: name(year, frequency, at + 1),
    last_month: (at + 1) * frequency.months,
  })
}

fn name(year: Year, frequency: Frequency, place: Int) -> Text {
  year.zero_pad(4) + match frequency {
    :monthly => "-{place.zero_pad(2)}"
    :quarterly => "-Q{place}"
    :yearly => ""
  }
}

test "periods are named by their month, quarter or year" {
  expect of_year(2026, :monthly)[2] == Period { name: "2026-03", last_month: 3 }
  expect of_year(2026, :quarterly).map(period => "{period.name} {period.last_month}")
    == ["2026-Q1 3", "2026-Q2 6", "2026-Q3 9", "2026-Q4 12"]
  expect of_year(26, :yearly) == [Period { name: "0026", last_month: 12 }]
}
