// Splits a credit into the part that has been requested, and the rest.
import time { Date }
import ./audit { Finding }
import ./check { Check }
import ./money { Usd }
import ./requests { Request }

// `since` is when the first request for any of it was sent.
pub data Requested { amount: Usd, since: Date }

// The cents between what's due and what's billed, in a month whose bill was given. Each is known
// by the number of cents below it.
pub spec fn cents_of(finding: Finding, check: Check) -> List<Int> {
  if not check.terms.months.has(finding.key.month) { return [] }
  range_list(finding.due.units, finding.account.billed.units)
}

// Whether a request is open, was sent in time, and asks for this cent of this finding's month.
pub spec fn asks_for(request: Request, cent: Int, finding: Finding, check: Check) -> Bool {
  request.key == finding.key
    and request.is_open
    and check.terms.rules.is_in_time(finding.key.month, request.sent)
    and request.due.units <= cent < request.billed.units
}

pub spec fn is_requested(cent: Int, finding: Finding, check: Check) -> Bool {
  any request in check.requests { asks_for(request, cent, finding, check) }
}

pub spec fn asks_for_some(request: Request, finding: Finding, check: Check) -> Bool {
  any cent in cents_of(finding, check) { asks_for(request, cent, finding, check) }
}

pub spec fn cents_requested(finding: Finding, check: Check) -> Int {
  cents_of(finding, check).count(cent => is_requested(cent, finding, check))
}

pub spec fn cents_unrequested(finding: Finding, check: Check) -> Int {
  claim result + cents_requested(finding, check) == cents_of(finding, check).size

  cents_of(finding, check).count(cent => not is_requested(cent, finding, check))
}

// Returns none if no part of it is requested, or it isn't a credit.
pub fn requested(finding: Finding, check: Check) -> Requested? {
  claim (result is none) == (cents_requested(finding, check) == 0)
  claim if result is some(part) { part.amount.units == cents_requested(finding, check) }
  claim if result is some(part) {
    (any r in check.requests { asks_for_some(r, finding, check) and r.sent == part.since })
      and every r in check.requests { not asks_for_some(r, finding, check) or part.since <= r.sent }
  }

  Finding { key, account, due, .. } = finding
  if account.billed <= due or not check.terms.months.has(key.month) { return none }
  counting = requests_that_count(finding, check)
  proof counts_alike(finding, check, counting)
  since = try counting.map(request => request.sent).min()
  Requested { amount: requested_between(due, account.billed, counting), since }
}

// The requests that count for some of a credit, with the lowest `due` first.
fn requests_that_count(finding: Finding, check: Check) -> List<Request> {
  proved require check.terms.months.has(finding.key.month)
  claim are_those_that_count(result, finding, check)
  claim every i, a in result {
    every j, b in result { j < i or a.due <= b.due }
  }

  Finding { key, account, due, .. } = finding
  prove every r in check.requests {
    asks_for_some(r, finding, check)
      == (r.key == key
        and r.is_open
        and check.terms.rules.is_in_time(key.month, r.sent)
        and max(r.due, due) < min(r.billed, account.billed))
  } by {
    asks_if_overlaps(r, finding, check)
  }

  check.requests_for(key)
    .filter(request => {
      request.is_open
        and not request.is_late(check.terms.rules)
        and max(request.due, due) < min(request.billed, account.billed)
    })
    .sorted_by(request => request.due.units)
}

spec fn are_those_that_count(counting: [Request], finding: Finding, check: Check) -> Bool {
  (every r in counting { check.requests.has(r) and asks_for_some(r, finding, check) })
    and every r in check.requests { counting.has(r) or not asks_for_some(r, finding, check) }
}

// If a request asks for any cent of a credit, it asks for the lowest one that they share.
proof fn asks_if_overlaps(request: Request, finding: Finding, check: Check) {
  require check.terms.months.has(finding.key.month)

  spec first = max(request.due.units, finding.due.units)
  claim asks_for_some(request, finding, check)
    == (first < finding.account.billed.units and asks_for(request, first, finding, check))

  prove if first < finding.account.billed.units {
    cents_of(finding, check)[first - finding.due.units] == first
  }
}

proof fn counts_alike(finding: Finding, check: Check, counting: [Request]) {
  require check.terms.months.has(finding.key.month), are_those_that_count(counting, finding, check)
  claim cents_requested(finding, check)
    == count_requested(finding.due.units, finding.account.billed.units, counting)
  claim (cents_requested(finding, check) == 0) == counting.is_empty()

  prove every cent in cents_of(finding, check) {
    is_requested(cent, finding, check) == is_in_a_request(cent, counting)
  }

  prove if not counting.is_empty() { asks_for_some(counting[0], finding, check) }
}

// What's left of a credit, which is recoverable or expired.
pub fn unrequested(finding: Finding, check: Check) -> Usd {
  claim if cents_of(finding, check).size > 0 { result.units == cents_unrequested(finding, check) }

  finding.difference() - (requested(finding, check)?.amount else 0)
}

pub fn is_wholly_requested(finding: Finding, check: Check) -> Bool {
  claim result == (cents_requested(finding, check) > 0 and cents_unrequested(finding, check) == 0)

  requested(finding, check) is some(part) and part.amount == finding.difference()
}

// The credits that are still in time, and have a cent that isn't requested.
pub fn left_to_ask(check: Check) -> List<Finding> {
  claim is_permutation(result, check.audit.findings.filter(f => {
    cents_unrequested(f, check) > 0 and check.terms.rules.is_in_time(f.key.month, check.terms.today)
  }))

  check.findings_where(f => f.status is :recoverable and not is_wholly_requested(f, check))
}

// If each credit that was left to ask for has since been requested as --ask writes it, and nothing
// else has changed, there are none left.
pub proof fn asking_leaves_nothing(before: Check, after: Check) {
  require identical(after.audit, before.audit), identical(after.terms, before.terms)
  require every request in before.requests { after.requests.has(request) }
  require every f in left_to_ask(before) {
    any r in after.requests {
      r.key == f.key
        and r.is_open
        and r.sent == before.terms.today
        and r.billed == f.account.billed
        and r.due == f.due
    }
  }

  claim left_to_ask(after).is_empty()

  prove every f in after.audit.findings {
    if after.terms.rules.is_in_time(f.key.month, after.terms.today) {
      cents_unrequested(f, after) == 0
    }
  } by {
    count_range(cents_of(f, before), cent => not is_requested(cent, f, before))

    // A credit with a cent left was asked for.
    prove if cents_unrequested(f, before) > 0 { left_to_ask(before).has(f) }

    // That request asks for all of it.
    prove every cent in cents_of(f, after) { is_requested(cent, f, after) }
  }
}

// How much between `low` and `high` is asked for by any of these requests, whose lowest `due` is
// first. A cent that several of them ask for counts once.
fn requested_between(low: Usd, high: Usd, requests: [Request]) -> Usd {
  proved require low <= high
  proved require every i, a in requests {
    every j, b in requests { j < i or a.due <= b.due }
  }

  claim result.units == count_requested(low.units, high.units, requests)

  var total: Usd = 0, reached = low
  for at, request in requests {
    invariant total.units == count_requested(low.units, reached.units, requests)
    invariant every done in requests[..at] { min(done.billed, high) <= max(done.due, reached) }

    from = max(request.due, reached)
    to = min(request.billed, high)
    if from < to {
      proof count_run(low.units, reached.units, from.units, requests, false)
      proof count_run(low.units, from.units, to.units, requests, true)
      total += to - from
      reached = to
    }
  }

  proof count_run(low.units, reached.units, high.units, requests, false)
  total
}

spec fn is_in_a_request(cent: Int, requests: [Request]) -> Bool {
  any request in requests { request.due.units <= cent < request.billed.units }
}

spec fn count_requested(low: Int, high: Int, requests: [Request]) -> Int {
  range_list(low, high).count(cent => is_in_a_request(cent, requests))
}

// A run of cents that are all requested adds its length, and one with none requested adds nothing.
proof fn count_run(low: Int, from: Int, to: Int, requests: [Request], is_in: Bool) {
  require low <= from <= to
  require every cent in from..to { is_in_a_request(cent, requests) == is_in }
  claim count_requested(low, to, requests)
    == count_requested(low, from, requests) + if is_in { to - from } else { 0 }
}
