// What a trial leaves behind: all that happened in it, or else why it stopped.
import ./engine { Engine, Standard }
import ./parts { Part }
import ./policy { Cause }
import ./shop { Work }
import ./units { Name }

// What happened in a trial, and how it left the engines and the shelf.
pub data Trial {
  events: List<Event>,
  grounded_days: Int,
  flights: Int,
  engines: List<Engine>,
  shelved: List<Part>,
}

pub fn Trial.visits(self) -> List<Visit> {
  @events.filter_map(event => if event is :visit(visit) { visit } else { none })
}

pub type Event =
  | visit(Visit)
  // The return check found that the engine needs a visit, but no package qualifies.
  | no_visit(day: Int, engine: Name)
  // The engine was due for its usual visit and stayed in service. Only the first time is recorded.
  | flies_on(day: Int, engine: Name)
  // This has each engine's usage, in the deal's order. The last year ends with the return.
  | year_end(List<Usage>)

pub data Visit {
  day: Int,
  engine: Name,
  place: Size,   // the engine's place in the deal's list
  usage: Usage,  // as the visit starts
  cause: Cause,
  target: Standard,
  work: Work,
}

// How much one engine has flown since delivery.
pub data Usage { flights: Int = 0, minutes: Int = 0 }

// An engine had to come off, and no listed package would have brought it to the policy's target.
pub data NoPackage { policy: Name, trial: Int, day: Int, engine: Engine, target: Standard }
