// Rows of histories, bills and requests that the tests in this folder share.

pub const ann_enrolled = "1,2025-11-14,2026-01-01,E1,Ann Lee,enroll,PPO,,,"
pub const bo_enrolled = "2,2025-11-14,2026-01-01,E2,Bo Kim,enroll,PPO,,,"
pub const ann_renewed = "2,2026-10-01,2027-01-01,E1,Ann Lee,enroll,PPO,,,"
pub const ann_left = "3,2026-10-20,2026-10-15,E1,Ann Lee,terminate,,,,"

// Ann left in September 2026. Bo's spouse was dropped in November.
pub const backdated: List<Str> = [
  ",2025-11-01,2026-01-01,E1,Ann Lee,enroll,PPO,,,",
  ",2026-12-15,2026-09-18,E1,Ann Lee,terminate,,,,",
  ",2025-11-01,2026-01-01,E2,Bo Kim,enroll,PPO,,,",
  ",2025-11-01,2026-01-01,E2,Bo Kim,add_spouse,,Sam Kim,,",
  ",2027-01-04,2026-11-20,E2,Bo Kim,drop_dependent,,Sam Kim,,",
]

pub const cy_hired = ",2026-10-19,2026-10-19,E3,Cy Fox,hire,PPO,,,"
pub const bo_left = ",2027-02-08,2026-11-30,E2,Bo Kim,terminate,,,,"
pub const di_enrolled = ",2025-11-01,2026-01-01,E4,Di Roy,enroll,PPO,,,"

pub const autumn_bills: List<Str> = [
  "10,2026-10,E1,,PPO,,2026-10,600",
  "10,2026-10,E2,,PPO,,2026-10,1250",
  "11,2026-11,E1,,PPO,,2026-11,600",
  "11,2026-11,E2,,PPO,,2026-11,1250",
  "12,2026-12,E1,,PPO,,2026-12,600",
  "12,2026-12,E2,,PPO,,2026-12,1250",
]

pub const winter_bills: List<Str> = [
  "12,2026-12,E1,,PPO,,2026-12,600",
  "12,2026-12,E2,,PPO,,2026-12,1250",
  "13,2027-01,E1,,PPO,,2027-01,600",
]

pub const autumn_requests: List<Str> = [
  "2027-01-06,E1,PPO,2026-11,600,0,",
  "2027-01-06,E1,PPO,2026-12,600,0,",
  "2027-01-06,E2,PPO,2026-12,1250,600,",
]

pub const billed_for_ann: List<Str> = [
  "1,2026-12,E1,,PPO,,2026-12,600",
  "2,2027-01,E1,,PPO,,2027-01,600",
  "3,2027-02,E1,,PPO,,2027-02,600",
]
