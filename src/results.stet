// Tries each of a deal's policies, and sorts them into those that finish and those that stop.
import ./deal { Deal }
import ./plan { Plan }
import ./record { NoPackage }
import ./units { Name }

// Both lists are in the order of the deal's policies.
pub data Results<T> { finished: List<Row<T>>, stopped: List<NoPackage> }

pub data Row<T> { policy: Name, figures: T }

pub fn try_policies<T: Owned>(
  deal: Deal,
  seed: Int,
  run_trials: fn(Plan) -> T fails NoPackage,
) -> Results<T> {
  var finished = List<Row<T>>(), stopped = List<NoPackage>()
  for policy in deal.policies {
    figures = run_trials(Plan.new(deal, policy, seed)) catch e {
      stopped.push(e)
      continue
    }

    finished.push(Row { policy: policy.name, figures })
  }

  Results { finished, stopped }
}
