// Readers report the tags that pass them.
import error
import json { Json }
import settings
import server/http { Request, Response, SignedIn }
import server/verbs { Verbs }
import ../name { Name }
import ../reports { Number, Report }
import ../state { database }
import ../timeline { max_clock_lead }
import ../tracking

pub fn add_routes(edit router: http.Router<Text>) {
  router.write("POST /belts/:belt/readers/:reader/reports", receive)
}

// When the service started.
pub data Start { at: Moment }

// These aren't Names, since refusing a report for one garbled tag would count as a miss of the
// rest.
type Tags = List<Text> where it.size <= 500
data ReportInput is Json { tags: Tags, at: Moment?, number: Number?? }
data Receipt is Json { untracked: List<Text> }

fn receive(
  caller: SignedIn<Text>,
  request: Request,
  belt: Name,
  reader: Name,
  input: ReportInput,
) -> Response {
  // Only a reader that leaves the number out is taken not to number its reports.
  number = input.number.map(given => error.check_field("number", given, "can't be null"))
  database.write(request, caller, (state, tx) => {
    claimed = input.at else tx.now
    error.check(
      claimed <= tx.now + max_clock_lead,
      "The report is from the future.",
      code: "clock_ahead",
    )

    report = Report {
      belt,
      reader,
      tags: input.tags.filter(tag => Name.of(tag) is not none),
      dated: input.at.map(at => at.round_down(1ms)),
      number,
    }

    garbled = input.tags.filter(tag => Name.of(tag) is none)
    unplaced = tracking.record(edit state, report, settings.Given<Start>.get().at, tx.now)
    http.json_of(200, Receipt { untracked: garbled + unplaced })
  })
}
