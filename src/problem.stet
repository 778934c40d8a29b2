// Why a depot's records were refused.

import time { Date }

pub data Problem { subject: Subject, fault: Fault }

pub type Subject = records | worker(Text) | assignment(Text) | spare_board | round(Date)

pub type Fault =
  | no_rounds
  | listed_twice
  | after_today
  | paid_through_after_today
  | unknown_worker(id: Text)
  | unknown_assignment(id: Text)
  | unknown_route(name: Text)
  | no_qualification(assignment: Text, route: Text)
  | backward_dates(first: Date, last: Date)
  | held_out_of_service(assignment: Text)
  | two_assignments(Date)
  | two_holders(Date)
  | two_amounts(Date)
  | two_leaves(Date)
  | paid_extended_leave(first: Date)
  | held_on_extended_leave(Date)
  | unclosed_pay_period(last: Date)
  | no_pay(Date)
  | no_earnings(Date)
  | too_much_money

pub Problem is Shown {
  fn text(self) -> Text {
    subject = match @subject {
      :records => "the records"
      :worker(id) => "worker {id}"
      :assignment(id) => "assignment {id}"
      :spare_board => "the spare board"
      :round(date) => "the round of {date}"
    }

    "{subject}: {describe(@fault)}"
  }
}

fn describe(fault: Fault) -> Text {
  match fault {
    :no_rounds => "there's no round to replay"
    :listed_twice => "it's listed twice"
    :after_today => "it's after today"
    :paid_through_after_today => "paid_through is after today"
    :unknown_worker(id) => "there's no worker {id}"
    :unknown_assignment(id) => "there's no assignment {id}"
    :unknown_route(name) =>
      "the route \"{name}\" is unknown. If it's real, list it and every other route in `routes`"
    :no_qualification(id, route) => "held {id}, but has no qualification for its route \"{route}\""
    :backward_dates(first, last) => "the dates {first} to {last} run backward"
    :held_out_of_service(id) => "held {id} while it wasn't running, or they weren't at the depot"
    :two_assignments(date) => "held two assignments on {date}"
    :two_holders(date) => "had two holders on {date}"
    :two_amounts(date) => "two periods include {date}"
    :two_leaves(date) => "two entries of leave include {date}"
    :paid_extended_leave(first) => "the leave from {first} is extended, so it can't be paid"
    :held_on_extended_leave(date) => "held an assignment on {date}, while on extended leave"
    :unclosed_pay_period(last) => "a pay period ends on {last}, which is after paid_through"
    :no_pay(date) => "was misplaced on {date}, but no pay period includes that day"
    :no_earnings(date) => "back pay depends on its earnings for {date}, which aren't given"
    :too_much_money => "the amounts are too large to add up"
  }
}
