// Choosing jobs for a list or a report, by their type and the day that their bids were due.
import error
import time { Date }
import server/http
import server/store
import ./job { Job }
import ./names { Label, Name }
import ./paging { Pager }
import ./state { State }

// `from` and `to` are both included.
pub data Selection is http.Query { job_type: Label? = none, from: Date? = none, to: Date? = none }

// Returns a page of the selected jobs, latest first. `to_item` returns none to leave one out.
pub fn page<Item: Owned>(
  state: State,
  filter: Filter,
  pager: Pager,
  to_item: fn(Text, Job) -> Item?,
) -> store.Page<Item> {
  jobs = state.jobs.all_by(it => it.bids_due).reversed()
  pager.page((place, limit) => jobs.page(place, limit, (id, job) => {
    if filter.has(job) { to_item(id, job) } else { none }
  }))
}

// A Selection that has been checked.
pub data Filter { type_key: Text?, from: Date?, to: Date? }

pub fn Filter.new(selection: Selection) -> Filter {
  Selection { job_type, from, to } = selection
  if from is some(first) and to is some(last) {
    error.check(first <= last, "`from` is after `to`", code: "empty_range")
  }

  Filter { type_key: job_type.map(label => Name(label).key), from, to }
}

pub fn Filter.has(self, job: Job) -> Bool {
  claim never panics
  claim result
    == not ((@type_key is some(key) and key != job.tender.job_type.key)
      or (@from is some(first) and job.tender.bids_due < first)
      or (@to is some(last) and job.tender.bids_due > last))

  due = job.tender.bids_due
  if @type_key is some(key) and key != job.tender.job_type.key { return false }
  (@from else due) <= due <= (@to else due)
}
