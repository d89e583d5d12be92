// The small project that the hand-written tests share.
import ./ledger { Assignment, Project }
import ./quorum { Rules }

// Two results settle a job, and each has one score.
pub const pair_rules = Rules { quorum: 2, tolerance: 5, score_count: 1 }

// An assignment that was made at the very start, so it's overdue after a minute.
pub const first_assignment = Assignment { deadline: 1m, reason: :too_few }

// Hosts 0 and 1 share an owner, who is owner 0. Each of the other three has its own.
pub fn five_hosts(job_count: Size, rules: Rules = pair_rules) -> Project {
  Project { rules, owners: [0, 0, 1, 2, 3], job_count }
}
