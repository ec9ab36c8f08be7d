// When each patch was reported and cleared, for looking up without going through all the reports.
import ./scenario { Report }
import ./warnings { Kind, Patch }

type Times = Map<(Patch, Kind), List<Moment>>

pub type History { times: Times }
  claim every _, moments in @times { moments.is_sorted() }

spec fn lists(times: Times, reports: [Report]) -> Bool {
  (every report in reports {
    times.get((report.patch, report.kind)) is some(moments) and moments.has(report.at)
  })
    and every key, moments in times {
      every at in moments {
        any report in reports { (report.patch, report.kind) == key and report.at == at }
      }
    }
}

// Whether the history has all of these reports, and no others.
pub spec fn History.is_of(self, reports: [Report]) -> Bool { lists(@times, reports) }

pub fn History.new(reports: [Report]) -> History {
  claim result.is_of(reports)

  in_order = reports.sorted_by(report => report.at)
  var times = Times()
  for index, report in in_order {
    invariant lists(times, in_order[..index])
    invariant every _, moments in times { moments.is_sorted() }

    times.get_or_insert((report.patch, report.kind), []).push(report.at)
  }

  History { times }
}

// The time of the patch's last observation of this kind, strictly before `until`.
pub fn History.last_before(self, patch: Patch, kind: Kind, until: Moment) -> Moment? {
  moments = try @times.get((patch, kind))
  moments[..moments.partition_point(at => at < until)].last()
}
