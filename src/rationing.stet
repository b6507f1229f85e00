// Decides how wine that's still in barrel is bottled, when there may not be enough for everyone.
// Once it's in magnums it can't fill an order for halves, so priorities have to apply here too.
import ./sizes { BottleSize, PerCase }

// Some bottles of one size, which are only of use `step` at a time, as in a whole case.
pub data Request { size: BottleSize, count: Size, step: PerCase }

spec fn volume_ml(requests: [Request]) -> Int { requests.sum(each => each.count * each.size.ml) }

// Cuts the requests down to what's available, serving the first one first.
pub fn ration(requests: [Request], available_ml: Size) -> List<Request> {
  claim result.size == requests.size
  claim volume_ml(result) <= available_ml
  claim every i in 0..requests.size {
    is_fair(requests[i], result[i], available_ml - volume_ml(result[..i]))
  }

  var granted = List<Request>(), left_ml = available_ml
  for at, request in requests {
    invariant granted.size == at and left_ml == available_ml - volume_ml(granted)

    grant = cut_to_fit(request, left_ml)
    left_ml -= grant.count * grant.size.ml
    granted.push(grant)
  }

  granted
}

// A request gets all that it asks for if that much is left. Otherwise it gets whole steps, and
// leaves less than one more step for all those behind it.
spec fn is_fair(request: Request, grant: Request, left_ml: Int) -> Bool {
  ml = request.size.ml
  grant.size == request.size
    and if request.count * ml <= left_ml {
      grant.count == request.count
    } else {
      grant.count % request.step == 0 and 0 <= left_ml - grant.count * ml < request.step * ml
    }
}

fn cut_to_fit(request: Request, left_ml: Size) -> Request {
  claim is_fair(request, result, left_ml)
  claim result.count * result.size.ml <= left_ml

  fits = left_ml / request.size.ml
  if request.count <= fits { return request }
  Request { ..request, count: fits - fits % request.step }
}

test "a case that doesn't fit leaves its wine to the next request" {
  case_of_bottles = Request { size: :bottle, count: 24, step: 12 }
  magnums = Request { size: :magnum, count: 6, step: 1 }
  expect ration([case_of_bottles, magnums], 36 * 750).map(each => each.count) == [24, 6]
  expect ration([case_of_bottles, magnums], 23 * 750).map(each => each.count) == [12, 5]
  expect ration([magnums, case_of_bottles], 23 * 750).map(each => each.count) == [6, 0]
  expect ration([magnums], 0).map(each => each.count) == [0]
  expect ration([], 750).is_empty()
}
