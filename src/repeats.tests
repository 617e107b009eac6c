import ./lifecycle
import ./plate
import ./test_helpers/samples { at, open_restaurant, running, serve, shortened, stopped, switch_to }
import ./tracking { Report }

type BeltName = main | side
type ReaderName = gate | window
type Lead = Int where -3 <= it <= 5
type Pause = Int where 0 <= it <= 4

type Happening =
  | read(BeltName, ReaderName, Lead)
  | undated_read(ReaderName)
  | registration
  | stop
  | start
  | shortening

// A read of tag "a", as its reader sends it.
data Read { belt: Text, reader: Text, dated: Moment? }

fn Read.arrive(self, edit state: State, now: Moment) {
  dated = @dated else now
  report = Report {
    belt: @belt,
    reader: @reader,
    tags: ["a"],
    at: min(dated, now),
    dated_ahead: if dated > now { dated } else { none },
    is_dated: @dated is not none,
  }

  _ = tracking.record(edit state, report, at(0s), now)
}

// Each repeat is tried on a copy, so that an earlier one can't keep it from doing harm.
test "whatever has happened since, and whenever it comes, a repeat leaves a plate as it was" (
  happenings: [(Happening, Pause); 10],
) {
  var state = open_restaurant(), time = 0s, sent = List<Read>()
  state.belts.put("side", running())
  for turn, (happening, pause) in happenings {
    time += pause * 1s
    match happening {
      :read(belt, reader, lead) => {
        read = Read { belt: belt.name, reader: reader.name, dated: at(time + lead * 1s) }
        read.arrive(edit state, at(time))
        sent.push(read)
      }
      :undated_read(reader) =>
        Read { belt: "main", reader: reader.name, dated: none }.arrive(edit state, at(time))
      :registration => {
        serving = plate.Serving { id: "{turn}", dish: "tuna", made_at: at(time) }
        lifecycle.begin(edit state, "a", serving, "main", 0)
      }
      :stop => switch_to(edit state, stopped(), time)
      :start => switch_to(edit state, running(), time)
      :shortening => switch_to(edit state, shortened(500, 1_100), time)
    }

    for read in sent {
      for delay in [0s, 1.5s, 6s] {
        var repeated = copy state
        read.arrive(edit repeated, at(time + delay))
        expect repeated.plates.get("a") == state.plates.get("a")
      }
    }
  }
}
