import skiplogic { Report, Status }

table word(status: Status) -> Str {
  :answered         => "ok"
  :wrongly_missing  => "missing"
  :rightly_skipped  => "skipped"
  :wrongly_answered => "extra"
  :uncertain        => "?"
}

// A whole report on one line, as in "works:ok hours:missing".
pub fn summary(report: Report) -> Text {
  report.statuses.map((place, status) => "{place}:{word(status)}").join(" ")
}
