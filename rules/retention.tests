fn end_of(periods: [Period], start: Str) -> Text {
  var term = Term { days: 0, months: 0 }
  for period in periods { term = term.with(term_of(period)) }
  "{term.end(Date.parse(start) else panic("not a date"))}"
}

test end_of {
  [:days(0)], "2027-01-07"              => "2027-01-07"
  [:days(30)], "2027-01-07"             => "2027-02-06"
  [:years(7)], "2027-01-07"             => "2034-01-07"
  [:years(1)], "2028-02-29"             => "2029-02-28"
  [:months(1)], "2027-01-31"            => "2027-02-28"
  [:days(30), :months(1)], "2027-01-07" => "2027-02-07"
  [:days(30), :months(1)], "2027-02-07" => "2027-03-09"
  [:permanent], "0000-01-01"            => "9999-12-31"
  [:years(8000)], "2027-01-07"          => "9999-12-31"
  [:years(0x4000_0000)], "2027-01-07"   => "9999-12-31"
  [:days(0xffff_ffff)], "2027-01-07"    => "9999-12-31"
}
