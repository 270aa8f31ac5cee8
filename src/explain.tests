import ./history
import ./replay
import ./samples { history_csv, month, sample_rules }

fn cause(rows: [Str], when: Str) -> Text {
  rules = sample_rules()
  roster = replay.roster(history.parse(history_csv(rows), rules), rules)
  latest_change(roster["E1"]["PPO"], month(when))
}

const hired = ",2026-01-12,2026-01-10,E1,,hire,PPO,,,"

test "each month is explained by the latest change that affects it" {
  rows: List<Str> = [
    hired,
    ",2026-04-02,2026-04-02,E1,,add_child,,Kit,2000-05-09,",
    ",2026-11-01,2026-08-10,E1,,terminate,,,,",
    ",2026-11-01,2026-10-10,E1,,drop_dependent,,Kit,,",
  ]

  expect cause(rows, "2025-12") == "not enrolled by then"
  expect cause(rows, "2026-02") == "not covered until 2026-03-01"
  expect cause(rows, "2026-03") == "covered from 2026-03-01, recorded 2026-01-12"
  expect cause(rows, "2026-05") == "Kit covered from 2026-04-02, recorded 2026-04-02"
  expect cause(rows, each("2026-06", "2026-08")) == "Kit over the age limit from 2026-06-01"
  expect cause(rows, each("2026-09", "2026-12")) == "terminated 2026-08-10, recorded 2026-11-01"
}

test "leaving during the waiting period is explained" {
  expect cause([hired, ",2026-02-05,2026-02-03,E1,,terminate,,,,"], each("2026-02", "2026-03"))
    == "terminated 2026-02-03, recorded 2026-02-05"
}

test "a note doesn't cite a change that left the coverage as it was" {
  sam = ",2026-01-12,2026-01-10,E1,,add_spouse,,Sam,,"
  renewed = ",2026-05-01,2026-06-01,E1,,add_spouse,,Sam,,"
  kit = ",2026-01-12,2026-01-10,E1,,add_child,,Kit,2000-05-09,"
  disabled = ",2026-04-01,2026-04-01,E1,,add_disabled_child,,Kit,,"
  left = ",2026-05-05,2026-05-05,E1,,terminate,,,,"
  returned = ",2026-05-20,2026-05-20,E1,,enroll,PPO,,,"
  (first, second) = each((sam, renewed), (kit, disabled), (left, returned))
  expect cause([hired, first, second], "2026-06") == "covered from 2026-03-01, recorded 2026-01-12"
}

test "a drop is cited once, even if a renewal spelled the name another way" {
  rows: List<Str> = [
    hired,
    ",2026-01-12,2026-01-10,E1,,add_spouse,,Sam,,",
    ",2026-04-01,2026-04-01,E1,,add_spouse,,SAM,,",
    ",2026-05-09,2026-05-09,E1,,drop_dependent,,Sam,,",
    ",2026-07-01,2026-07-01,E1,,enroll,PPO,,,",
  ]

  expect cause(rows, "2026-07") == "Sam dropped 2026-05-09, recorded 2026-05-09"
}

test "a note only cites a dependent who's added with a rehire if they wait through days left" {
  rehired: List<Str> = [
    ",2026-06-14,2026-06-14,E1,,hire,PPO,,,",
    ",2026-06-14,2026-06-14,E1,,add_spouse,,Sam,,",
  ]
  left_in_may = ",2026-05-03,2026-05-03,E1,,terminate,,,,"
  left_in_june = ",2026-06-03,2026-06-03,E1,,terminate,,,,"
  on_file = ",2026-01-12,2026-01-10,E1,,add_spouse,,Sam,,"
  back = "covered from 2026-08-01, recorded 2026-06-14"
  expect cause(rehired + [hired, left_in_june], "2026-06") == "Sam not covered until 2026-08-01"
  expect cause(rehired + [hired, left_in_june], "2026-08") == "{back}; Sam {back}"
  expect cause(rehired + [hired, left_in_may], "2026-08") == back
  expect cause(rehired + [hired, left_in_june, on_file], "2026-08") == back
}
