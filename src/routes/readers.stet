// Readers report the tags that pass them.
import error
import json { Json }
import server/http { Request, Response, SignedIn }
import server/verbs { Verbs }
import ../name { Name }
import ../state { database }
import ../tracking { Report }

pub fn add_routes(edit router: http.Router<Text>) {
  router.write("POST /belts/:belt/readers/:reader/reports", receive)
}

// A reader's clock may be this far ahead of the server's.
const max_clock_lead = 5s

type Tags = List<Name> where it.size <= 500
data ReportInput is Json { tags: Tags, at: Moment? }
data Receipt is Json { untracked: List<Text> }

fn receive(
  caller: SignedIn<Text>,
  request: Request,
  belt: Name,
  reader: Name,
  input: ReportInput,
) -> Response {
  database.write(request, caller, (state, tx) => {
    claimed = input.at else tx.now
    error.check(
      claimed <= tx.now + max_clock_lead,
      "The report is from the future.",
      code: "clock_ahead",
    )

    at = min(claimed.round_down(1ms), tx.now)
    report = Report { belt, reader, tags: input.tags.map(tag => Text(tag)), at }
    http.json_of(200, Receipt { untracked: tracking.record(edit state, report, tx.now) })
  })
}
