import ./lifecycle
import ./plate
import ./reports { Report }
import ./test_helpers/samples { at, open_restaurant, running, serve, shortened, stopped, switch_to }
import ./tracking

type BeltName = main | side
type ReaderName = gate | window
type Lead = Int where -3 <= it <= 5
type Pause = Int where 0 <= it <= 4

type Happening =
  | read(BeltName, ReaderName, Lead)
  | undated_read(ReaderName)
  | registration
  | stop
  | start
  | shortening

fn receive(edit state: State, report: Report, time: Duration) {
  _ = tracking.record(edit state, report, at(0s), at(time))
}

// Each repeat is tried on a copy, so that an earlier one can't keep it from doing harm.
test "whatever has happened since, and whenever it comes, a repeat leaves a plate as it was" (
  happenings: [(Happening, Pause); 10],
) {
  var state = open_restaurant(), time = 0s, sent = List<Report>()
  state.belts.put("side", running())
  for turn, (happening, pause) in happenings {
    time += pause * 1s
    match happening {
      :read(belt, reader, lead) => {
        read = Report {
          belt: belt.name,
          reader: reader.name,
          tags: ["a"],
          dated: at(time + lead * 1s),
        }

        receive(edit state, read, time)
        sent.push(read)
      }
      :undated_read(reader) => {
        read = Report { belt: "main", reader: reader.name, tags: ["a"], dated: none }
        receive(edit state, read, time)
      }
      :registration => {
        serving = plate.Serving { id: "{turn}", dish: "tuna", made_at: at(time) }
        lifecycle.begin(edit state, "a", serving, "main", 0)
      }
      :stop => switch_to(edit state, stopped(), time)
      :start => switch_to(edit state, running(), time)
      :shortening => switch_to(edit state, shortened(500, 1_100), time)
    }

    for read in sent {
      for delay in [0s, 1.5s, 6s] {
        var repeated = copy state
        receive(edit repeated, read, time + delay)
        expect repeated.plates.get("a") == state.plates.get("a")
      }
    }
  }
}
