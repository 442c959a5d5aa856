// The limits that a job takes from its submitter, which a shell sets with ulimit.
import unix { Resource }

// It's never negative, since Linux would take that for no limit.
pub type Bound = Int where 0 <= it <= unix.unlimited

pub data Limit { resource: Resource, soft: Bound, hard: Bound }

pub fn of(limits: [Limit], resource: Resource) -> Limit {
  limits.first_where(limit => limit.resource == resource) else panic("a process has every limit")
}

// Lowers the soft limit on open files to `most`, if it's above that.
pub fn with_open_files(limits: [Limit], most: Bound) -> List<Limit> {
  limits.map(limit => if limit.resource is :files {
    Limit { ..limit, soft: min(limit.soft, most) }
  } else {
    limit
  })
}
