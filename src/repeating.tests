// Tasks that repeat.
import time { Date }
import server/scenarios
import ../share/roster { march }
import ../share/schedules { Repeat, date }
import ./desk
import ./main { play }
import ./office { Worker, hire, repeating }
import ./work

with scenarios

fn later_in_march(worker: Worker, task_id: Str) -> List<Int> {
  worker.card(task_id).later_dates.filter(it => it <= march(31)).map(it => Int(it.day))
}

test "a schedule that's out of range, or ends before it starts, is refused" {
  play(() => {
    ann = hire("Ann")
    (interval, status) = each(
      (`{"weeks":0}`, 400),
      (`{"weeks":53}`, 400),
      (`{"months":0}`, 400),
      (`{"months":13}`, 400),
      (`{"weeks":52}`, 200),
      (`{"months":12}`, 200),
    )
    details = `{"title":"Rent","due":"2027-03-31","repeat":{"interval":` + interval + "}}"
    expect ann.client.post(
      "/_calls/work/add",
      `{"owner_id":"` + ann.id + `","details":` + details + "}",
    ).status() == status

    rent = repeating("Rent", march(31), :months(1), until: march(30))
    expect ann.refusal(Server.work.add(ann.id, rent))
      == "“Until” can't be before the schedule starts, on 2027-03-31."
    expect ann.client.send(Server.desk.today()).own.size == if status == 200 { 1 } else { 0 }
  })
}

test "a new due date moves that task alone, unless later dates are moved too" {
  play(() => {
    ann = hire("Ann")
    payroll = ann.adds_payroll()
    ann.edits(payroll, it => { it.due = march(15) })
    expect later_in_march(ann, payroll) == [12, 19, 26]

    stale = ann.sees(payroll)
    ann.edits(payroll, moves_later_dates: true, _ => {})
    expect later_in_march(ann, payroll) == [22, 29]
    expect ann.refusal(Server.work.finish(stale)).contains("changed since you saw it")
  })
}

test "a new interval starts the schedule afresh, and a new Until doesn't" {
  play(() => {
    ann = hire("Ann")
    payroll = ann.adds_payroll()
    ann.edits(payroll, it => {
      it = repeating("Payroll", march(20), :weeks(1), until: march(19))
    })

    expect ann.card(payroll).later_dates == [march(12), march(19)]

    too_early =
      ann.editing(payroll, it => { it.repeat = Repeat { interval: :weeks(1), until: march(4) } })
    expect ann.refusal(too_early).ends_with("starts, on 2027-03-05.")
    expect ann.refusal(ann.editing(payroll, moves_later_dates: true, _ => {}))
      .ends_with("starts, on 2027-03-20.")

    ann.edits(payroll, it => { it = repeating("Payroll", march(2), :weeks(2)) })
    expect later_in_march(ann, payroll) == [16, 30]
    ann.edits(payroll, it => { it.repeat = none })
    expect ann.card(payroll).later_dates.is_empty()
  })
}
