// The rules that every change to the tables has to pass.
part of state

import server/saved_state { Tx }
import ./access
import ./bids
import ./calendar
import ./job_checks {
  changes_only_one_ruling, has_one_bid_each, is_dated_in_order, renames_only_one_bid,
}
import ./old_data

const max_jobs = 20_000
pub const max_settings = 10_000

pub State is saved_state.Stored {
  keeps_members = true

  fn rules(before: State, after: State, edit tx: Tx) {
    State { jobs, spreads } = after

    by_recorder = jobs.all_changes(before.jobs, (_, was, now) => {
      if access.may(tx.role, :keep_records) { return true }
      old_data.only_renews_reference(was else return false, now else return false)
    })

    tx.guard_rule("only a clerk or a director can change a job", by_recorder)

    // A proof starts from any rows at all, so the next three rules excuse one that was already
    // unsound. The store begins empty, and so there's never such a row.
    one_bid_each = jobs.all_changes(before.jobs, (_, was, now) => {
      has_one_bid_each(now?.opening) or not has_one_bid_each(was?.opening)
    })

    kept_one_bid_each = tx.keeps_rule("a bidder has one bid on a job", one_bid_each)
    proved require kept_one_bid_each

    dated_in_order = jobs.all_changes(before.jobs, (_, was, now) => {
      is_dated_in_order(now?.opening) or not is_dated_in_order(was?.opening)
    })

    kept_dated_in_order = tx.keeps_rule("no bid is disqualified before it's opened", dated_in_order)
    proved require kept_dated_in_order

    keeps_rulings = jobs.all_changes(before.jobs, (_, was, now) => {
      (earlier, later) = (was else return true, now else return true)
      bids.has_rulings_of(later.bids(), earlier.bids())
        or changes_only_one_ruling(earlier, later)
        or renames_only_one_bid(earlier, later)
        or not has_one_bid_each(earlier.opening)
    })

    kept_rulings = tx.keeps_rule("a correction keeps its rulings", keeps_rulings)
    proved require kept_rulings

    tx.guard_rule(
      "there are at most 20,000 jobs",
      jobs.size() <= max(max_jobs, before.jobs.size()),
      message: "There are too many jobs. Delete some old ones.",
    )

    by_director = spreads.all_changes(before.spreads, (_, _, _) => access.may(tx.role, :direct))
    tx.guard_rule("only a director can set a spread", by_director)

    leaves_the_past = spreads.all_changes(before.spreads, ((_, set_on), _, now) => {
      now is not none and set_on >= calendar.today(tx.now)
    })

    kept_the_past = tx.keeps_rule("a spread is never backdated or deleted", leaves_the_past)
    proved require kept_the_past

    tx.guard_rule("there are at most 10,000 spreads", spreads.size() <= max_settings)
  }
}
