import ./change_pay
import ./input { Input }
import ./samples { at, posted, sample }

// Returns where and why the whole statement is refused, if this run follows "a" on the 8th.
fn refusal(id: Str, cutoff: Str) -> Text {
  given = Input {
    ..sample([posted("")]),
    pay_runs: [PayRun { id: "a", cutoff: at("08 00:00") }, PayRun { id, cutoff: at(cutoff) }],
  }

  _ = change_pay.calculate(given) catch Invalid(e) { return "{e.place} {e.problem.name}" }
  "accepted"
}

// The clocks skip 02:30 on the 14th.
test refusal {
  "b", "08 00:01"        => "accepted"
  "a", "22 00:00"        => "pay_runs[1].id repeated_id"
  "b", "14 02:30"        => "pay_runs[1].cutoff unclear_time"
  "b", "14 02:30-05:00"  => "accepted"
  "b", "22 00:00:30"     => "pay_runs[1].cutoff partial_cutoff"
  "b", "22 00:00:00.001" => "pay_runs[1].cutoff partial_cutoff"
  "b", "08 05:00Z"       => "pay_runs[1].cutoff not_later"
  "b", "07 23:59"        => "pay_runs[1].cutoff not_later"
}
