// Runs trials on the stored jobs, for a report that needs many of them.
import ./job { Job, Opening, Tender }
import ./money { Markup, Spread }
import ./names { Name }
import ./single_trial { Trial }
import ./state { State }

// Reading a type's jobs copies them all out of the store, so it's done once for the whole report.
pub type Runner { pub readonly state: read State, jobs_by_type: Map<Text, List<Job>> }
  claim every key, jobs in @jobs_by_type {
    jobs == @state.all_jobs().filter(job => job.tender.job_type.key == key)
  }

pub fn Runner.new(state: State) -> Runner { Runner { state, jobs_by_type: Map() } }

// Gives `read_jobs` the jobs of that type, which are all that its trials have to read.
pub fn Runner.with_jobs<R: Owned>(edit self, job_type: Name, read_jobs: fn([Job]) -> R) -> R {
  read_jobs(@jobs_by_type.get_or_insert_by(job_type.key, () => @state.jobs_of_type(job_type)))
}

pub fn Runner.run(
  edit self,
  tender: Tender,
  opening: Opening,
  markups: [Markup],
  spread: Spread,
) -> Trial {
  // A trial learns from all of the stored jobs, whichever of them the report has selected.
  claim result.is_of(tender, opening, @state.all_jobs(), markups, spread)

  tried =
    @with_jobs(tender.job_type, jobs => single_trial.run(tender, opening, jobs, markups, spread))
  proof single_trial.other_types_are_ignored(
    tried,
    tender,
    opening,
    @state.all_jobs(),
    markups,
    spread,
  )
  tried
}
