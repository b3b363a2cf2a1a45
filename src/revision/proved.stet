// Rules that compare two quotes. These functions are here to be proved, and nothing calls them.

import ./job { Count, Job }
import ./revision

// However many rejects a group has, the customer pays the same.
pub fn rejects_are_free(job: Job, at: Size, rejects: Count) -> Bool {
  require at < job.groups.size

  claim if succeeds { result }

  var other = job
  other.groups[at].rejects = rejects
  first = revision.quote(job).price
  second = revision.quote(other).price
  first.total == second.total and first.minutes == second.minutes
}
