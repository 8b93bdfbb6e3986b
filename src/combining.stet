// Limits what a new flight or journey gets when several old ones are combined into it.
import ./accounts { Account }
import ./declining { Decline }
import ./names { Id }
import ./promises { declined_on, left_on }
import ./prospects { Prospects, leads_to }
import ./reports { Use }
import ./room { Counts, count_in }
import ./rules { Rules }
import ./tallies { count_held, holders, tallied }

// When flights are combined, the new one gets no more of an extra than the most that the passenger
// had left on one of the old.
pub fn most_at_once(
  accounts: [Account],
  prospects: Prospects,
  rules: Rules,
  used: [Use],
  declines: [Decline],
) -> Counts {
  claim every extra: Id {
    every on: Id {
      if holders(accounts, extra, on) > 0 {
        has_room_for(
          result,
          extra,
          on,
          left_on(accounts, used, declines, extra, on),
          prospects,
          rules,
        )
      }
    }
  }

  reported = count_uses(used)
  declined = count_declines(declines)
  tally = count_held(accounts)
  var highest = Counts()
  for on, counts in tally {
    invariant every extra: Id {
      every done: Id {
        if tallied(tally, extra, done) > 0 and not _rest.has(done) {
          has_room_for(
            highest,
            extra,
            done,
            left_on(accounts, used, declines, extra, done),
            prospects,
            rules,
          )
        }
      }
    }

    spec earlier = highest
    for extra, count in counts {
      invariant rises(earlier, highest)
      invariant every done, _ in counts {
        _rest.has(done)
          or has_room_for(
            highest,
            done,
            on,
            left_on(accounts, used, declines, done, on),
            prospects,
            rules,
          )
      }

      left = count - (reported.get((extra, on)) else 0) - (declined.get((extra, on)) else 0)
      raise(edit highest, extra, prospects[(rules[extra].per, on)].places(), left)
    }
  }

  highest
}

fn count_uses(used: [Use]) -> Counts {
  claim every extra: Id {
    every on: Id {
      count_in(result, extra, on) == used.count(use => use.extra == extra and use.on == on)
    }
  }

  var counts = Counts()
  for use in used { counts.get_or_insert((use.extra, use.on), 0) += 1 }
  counts
}

fn count_declines(declines: [Decline]) -> Counts {
  claim every extra: Id {
    every on: Id {
      count_in(result, extra, on) == declined_on(declines, extra, on)
    }
  }

  var counts = Counts()
  for done, each in declines {
    for place in each.places {
      invariant every extra: Id {
        every on: Id {
          count_in(counts, extra, on)
            == declined_on(declines[..done], extra, on)
              + Int(extra == each.extra and each.places.has(on) and not _rest.has(on))
        }
      }

      counts.get_or_insert((each.extra, place), 0) += 1
    }
  }

  counts
}

fn raise(edit counts: Counts, extra: Id, places: [Id], least: Int) {
  claim rises(old counts, counts)
    and every place in places { count_in(counts, extra, place) >= least }

  for place in places {
    edit count = counts.get_or_insert((extra, place), 0)
    count = max(count, least)
  }
}

spec fn rises(counts: Counts, later: Counts) -> Bool {
  every extra: Id {
    every place: Id {
      count_in(counts, extra, place) <= count_in(later, extra, place)
    }
  }
}

// Whether each place that an extra could go to from `on` may have `had` of it.
pub spec fn has_room_for(
  counts: Counts,
  extra: Id,
  on: Id,
  had: Int,
  prospects: Prospects,
  rules: Rules,
) -> Bool {
  if rules.get(extra) is some(rule) and prospects.get((rule.per, on)) is some(prospect) {
    every place: Id {
      if leads_to(prospect, place) { count_in(counts, extra, place) >= had }
    }
  }
}
