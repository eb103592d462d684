// Who may do what. One server holds one firm's data, and any of its staff may read the jobs and
// list the rivals.
import error
import server/http { SignedIn }
import server/verbs { NoDatabase }

// `number` is what server/members stores as a member's role, so it must never change.
pub table Role | number: Int {
  clerk        | 1
  estimator    | 2
  director     | 3
}

pub fn Role.from_number(number: Int) -> Role? {
  Role.all.first_where(role => role.number == number)
}

pub type Action = keep_records | analyze | direct

table role_may(role: Role, action: Action) -> Bool {
  :director  | _             => true
  :clerk     | :keep_records => true
  :estimator | :analyze      => true
  _          | _             => false
}

pub fn may(role_number: Int, action: Action) -> Bool {
  // The numbers are written out, since renumbering a role would give saved staff another's rights.
  claim result == match action {
    :keep_records => role_number == 1 or role_number == 3
    :analyze => role_number == 2 or role_number == 3
    :direct => role_number == 3
  }

  Role.from_number(role_number) is some(role) and role_may(role, action)
}

fn permit(caller: SignedIn<Text>, action: Action) {
  if not may(caller.role, action) { fail error.forbidden(code: "not_allowed") }
}

// A clerk or a director, who may change the record of a job.
pub check Recorder { pub caller: SignedIn<Text> }

pub Recorder is verbs.Caller<Text> {
  checks = ["not an estimator"]
  fn admit(take by: SignedIn<Text>, _given: (), edit _tx: NoDatabase) -> Recorder {
    permit(by, :keep_records)
    Recorder { caller: by }
  }
}

// An estimator or a director, who may see what has been learned from the results.
pub check Analyst {}

pub Analyst is verbs.Caller<Text> {
  checks = ["not a clerk"]
  fn admit(take by: SignedIn<Text>, _given: (), edit _tx: NoDatabase) -> Analyst {
    permit(by, :analyze)
    Analyst {}
  }
}

// A director, who may also see the gaps and manage the staff.
pub check Director { pub caller: SignedIn<Text> }

pub Director is verbs.Caller<Text> {
  checks = ["not a clerk", "not an estimator"]
  fn admit(take by: SignedIn<Text>, _given: (), edit _tx: NoDatabase) -> Director {
    permit(by, :direct)
    Director { caller: by }
  }
}
