// Splits a credit into the part that has been requested, and the rest.
import time { Date }
import ./audit { Finding }
import ./check { Check }
import ./money { Usd }
import ./requests { Request }

// `since` is when the first request for any of it was sent.
pub data Requested { amount: Usd, since: Date }

// The cents between what's due and what's billed, in a month whose bill was given. Each is known
// by the number of cents below it.
pub spec fn cents_of(finding: Finding, check: Check) -> List<Int> {
  if not check.terms.months.has(finding.key.month) { return [] }
  range_list(finding.due.units, finding.account.billed.units)
}

// Whether a request is open, was sent in time, and covers this cent of this finding's month.
pub spec fn asks_for(request: Request, cent: Int, finding: Finding, check: Check) -> Bool {
  request.key == finding.key
    and request.is_open
    and check.terms.rules.is_in_time(finding.key.month, request.sent)
    and request.due.units <= cent < request.billed.units
}

pub spec fn is_requested(cent: Int, finding: Finding, check: Check) -> Bool {
  any request in check.requests { asks_for(request, cent, finding, check) }
}

pub spec fn asks_for_some(request: Request, finding: Finding, check: Check) -> Bool {
  any cent in cents_of(finding, check) { asks_for(request, cent, finding, check) }
}

pub spec fn cents_requested(finding: Finding, check: Check) -> Int {
  cents_of(finding, check).count(cent => is_requested(cent, finding, check))
}

pub spec fn cents_unrequested(finding: Finding, check: Check) -> Int {
  cents_of(finding, check).count(cent => not is_requested(cent, finding, check))
}

// Returns none if no part of it is requested, or it isn't a credit.
pub fn requested(finding: Finding, check: Check) -> Requested? {
  claim (result is none) == (cents_requested(finding, check) == 0)
  claim if result is some(part) { part.amount.units == cents_requested(finding, check) }
  claim if result is some(part) {
    (any r in check.requests { asks_for_some(r, finding, check) and r.sent == part.since })
      and every r in check.requests { not asks_for_some(r, finding, check) or part.since <= r.sent }
  }

  Finding { key, account, due, .. } = finding
  if account.billed <= due or not check.terms.months.has(key.month) { return none }
  covering = check.requests_for(key).filter(request => {
    request.is_open
      and not request.is_late(check.terms.rules)
      and max(request.due, due) < min(request.billed, account.billed)
  })

  since = try covering.map(request => request.sent).min()
  Requested { amount: covered(due, account.billed, covering.sorted_by(r => r.due.units)), since }
}

// What's left of a credit, which is recoverable or expired.
pub fn unrequested(finding: Finding, check: Check) -> Usd {
  claim if cents_of(finding, check).size > 0 { result.units == cents_unrequested(finding, check) }

  finding.difference() - (requested(finding, check)?.amount else 0)
}

pub fn is_wholly_requested(finding: Finding, check: Check) -> Bool {
  claim result == (cents_requested(finding, check) > 0 and cents_unrequested(finding, check) == 0)

  requested(finding, check) is some(part) and part.amount == finding.difference()
}

// The credits that are still in time, and have a cent that isn't requested.
pub fn left_to_ask(check: Check) -> List<Finding> {
  claim is_permutation(result, check.audit.findings.filter(f => {
    cents_unrequested(f, check) > 0 and check.terms.rules.is_in_time(f.key.month, check.terms.today)
  }))

  check.findings_where(f => f.status is :recoverable and not is_wholly_requested(f, check))
}

// How much between `low` and `high` is covered by any of these requests, whose lowest `due` is
// first. A cent that several of them cover counts once.
fn covered(low: Usd, high: Usd, requests: [Request]) -> Usd {
  var total: Usd = 0, reached = low
  for request in requests {
    from = max(request.due, reached)
    to = min(request.billed, high)
    if from < to {
      total += to - from
      reached = to
    }
  }

  total
}
