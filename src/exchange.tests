import ./accuracy
import ./drawn { Drawn, case_of }
import ./forecast { Cents, Projection, years }
import ./helpers { portfolio_of, projection_of, selection_of }

fn curves_of(projections: [Projection]) -> List<Curve> {
  span = curve.span_of(projections)
  List.filled_by(projections[0].payouts.size, policy => curve.of_policy(projections, policy, span))
}

fn exchanged_in(clusters: [Members], projections: [Projection]) -> List<Size> {
  proposals_for([copy clusters], curves_of(projections), curve.span_of(projections))[0]
}

test "a typical policy is exchanged for one that makes up for another cluster's error" {
  // The typical ones are 20 and 100, which give 360 where the portfolio pays 390.
  curves = curves_of([projection_of([[10], [20], [30], [85], [100], [145]])])
  clusters: List<Members> = [[0, 1, 2], [3, 4, 5]]
  expect clusters.map(members => most_typical(members, curves)) == [1, 4]
  expect proposals_for([clusters], curves, 1) == [[2, 2, 2, 4, 4, 4]]
}

test "it's the worst forecast that counts" {
  // The second policy is exact under one forecast, but misses by 50% under the other.
  projections = [projection_of([[600], [1000], [1400]]), projection_of([[10], [5], [15]])]
  expect exchanged_in([[0, 1, 2]], projections) == [0, 0, 0]
}

// The same payouts, with nothing paid before the year `start`.
fn deferred(projection: Projection, start: Size) -> Projection {
  projection_of(projection.payouts.map(row => List.filled(start, Cents(0)) + row))
}

test "a gap counts in whichever year it falls" {
  projection = deferred(projection_of([[10], [20], [30], [85], [100], [145]]), each(0..years))
  expect exchanged_in([[0, 1, 2], [3, 4, 5]], [projection]) == [2, 2, 2, 4, 4, 4]
}

test "there may be no policies, or no payouts" {
  expect proposals_for([[]], [], 1) == [[]]
  expect exchanged_in([[0, 1]], [projection_of([[], []])]) == [0, 0]
}

type Portfolio = List<Drawn<[Cents; 2]>> where 1 <= it.size <= 8
type Start = Size where it <= years - 2

// The search works in floats, and exact errors are rounded to a billionth.
const slack = 2

test "by the exact measure, exchanging does no harm and leaves no exchange that helps" (
  drawn: Portfolio,
  first_start: Start,
  second_start: Start,
) {
  fitting = case_of(drawn, row => copy row[..]).fitting
  projections = [deferred(fitting[0], first_start), deferred(fitting[1], second_start)]
  curves = curves_of(projections)
  var clusters = List<Members>()
  for _, members in List.filled_by(drawn.size, at => Size(at)).group_by(at => drawn[at].product) {
    clusters.push(members)
  }

  found = exchanged_in(clusters, projections)
  var typical = copy found
  for members in clusters {
    for candidate in members {
      expect members.has(found[candidate])
      typical[candidate] = most_typical(members, curves)
      var exchanged = copy found
      for member in members { exchanged[member] = candidate }
      expect worst(found, projections) <= worst(exchanged, projections) + slack
    }
  }

  expect worst(found, projections) <= worst(typical, projections) + slack
}

fn worst(stand_in_of: [Size], projections: [Projection]) -> i128 {
  selection = selection_of(portfolio_of(stand_in_of.map(_ => :term)), stand_in_of)
  projections.map(projection => accuracy.error(selection, projection)).max() else 0
}
