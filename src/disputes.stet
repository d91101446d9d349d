// Decides which hand samples to believe. One that's far below the sensor may be from another tank,
// and would make a stalled beer look finished, so it takes a second one like it.
import ./correction { Check, Offset, SampleId, Standing }
import ./sensors { Stay }
import ./units { Gravity }

pub const max_shortfall: Gravity = 0.004

// Any sooner, a second sample may be the same one, read or typed again.
pub const min_interval = 15m

// `offsets` are from the samples that count, in order of time.
pub data Ruling { standings: List<(SampleId, Standing)> = [], offsets: List<Offset> = [] }

// The checks have to be in order of time.
pub fn rule_on(checks: [Check], stay: Stay) -> Ruling {
  var ruling = Ruling {}, known: Offset? = none
  for i, check in checks {
    is_low = falls_short(check, known)
    if is_low and not is_repeated(checks[i..], known, stay) {
      ruling.standings.push((check.id, :disputed(check.expected(known))))
      continue
    }

    ruling.standings.push((check.id, :counted))
    if is_low or check.is_near { known = check.offset }
    if not check.is_near { continue }

    // If several samples are nearest to the same point, the last of them corrects it.
    if ruling.offsets.last()?.at == check.offset.at { _ = ruling.offsets.pop() }
    ruling.offsets.push(check.offset)
  }

  ruling
}

fn falls_short(check: Check, known: Offset?) -> Bool {
  not check.sample.is_original and check.expected(known) - check.sample.gravity > max_shortfall
}

// Returns whether a later sample from the stay is low like the first, as are any between them.
fn is_repeated(checks: [Check], known: Offset?, stay: Stay) -> Bool {
  first = checks[0].sample.at
  second = checks.find_where(check => check.sample.at - first >= min_interval) else return false
  stay.spans(first, checks[second].sample.at)
    and checks[..second + 1].all(check => falls_short(check, known))
}
