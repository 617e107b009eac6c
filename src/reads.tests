import ./lifecycle
import ./plate { Serving }
import ./reports { Report }
import ./state { State }
import ./strays
import ./test_helpers/samples {
  at, estimate, estimate_mm, open_restaurant, report, running, serve, shortened, stopped, switch_to,
}
import ./tracking

type BeltName = main | side
type ReaderName = gate | window
type Lead = Int where -3 <= it <= 5
type Pause = Int where 0 <= it <= 4

type Happening =
  | read(BeltName, ReaderName, Lead)
  | undated_read(ReaderName)
  | registration
  | stop
  | start
  | shortening

fn receive(edit state: State, report: Report, time: Duration) {
  _ = tracking.record(edit state, report, at(0s), at(time))
}

// Each repeat is tried on a copy, so that an earlier one can't keep it from doing harm.
test "whatever has happened since, and whenever it comes, a repeat leaves a plate as it was" (
  happenings: [(Happening, Pause); 10],
) {
  var state = open_restaurant(), time = 0s, sent = List<Report>()
  state.belts.put("side", running())
  for turn, (happening, pause) in happenings {
    time += pause * 1s
    match happening {
      :read(belt, reader, lead) => {
        read = Report {
          belt: belt.name,
          reader: reader.name,
          tags: ["a"],
          dated: at(time + lead * 1s),
        }

        receive(edit state, read, time)
        sent.push(read)
      }
      :undated_read(reader) => {
        read = Report { belt: "main", reader: reader.name, tags: ["a"], dated: none }
        receive(edit state, read, time)
      }
      :registration => {
        serving = Serving { id: "{turn}", dish: "tuna", made_at: at(time) }
        lifecycle.begin(edit state, "a", serving, "main", 0)
      }
      :stop => switch_to(edit state, stopped(), time)
      :start => switch_to(edit state, running(), time)
      :shortening => switch_to(edit state, shortened(500, 1_100), time)
    }

    for read in sent {
      for delay in [0s, 1.5s, 6s] {
        var repeated = copy state
        receive(edit repeated, read, time + delay)
        expect repeated.plates.get("a") == state.plates.get("a")
      }
    }
  }
}

test "a late read of a tag's last serving doesn't move its next" {
  var state = open_restaurant()
  serve(edit state, "a", 0s)
  serve(edit state, "a", 90s)
  report(edit state, "window", ["a"], 60s, delay: 35s)
  expect estimate_mm(state, "a", 95s) == 500
}

test "reads still count once the clock has been set back" {
  var state = open_restaurant()
  serve(edit state, "a", 0s)
  report(edit state, "window", ["a"], -1h)
  expect estimate_mm(state, "a", -1h + 5s) == 6_500
}

test "a plate that's read after its serving ended is a stray, but not one that was read before" {
  var state = open_restaurant()
  serve(edit state, "a", 0s)
  lifecycle.end(edit state, "a at 0s", :pulled, at(40s))
  report(edit state, "gate", ["a"], 10s, delay: 35s)
  expect not state.plates.has("a")

  report(edit state, "window", ["a"], 60s)
  expect estimate(state, "a", 60s).verdict is :pull_next(_)
  expect state.endings.get("a at 0s")?.outcome == :pulled
}

test "in the instant of a pull, a repeat is ignored, and a read with no date is new" {
  var state = open_restaurant()
  report(edit state, "gate", ["s"], 5s)
  strays.pull(edit state, "s", at(5s))
  report(edit state, "gate", ["s"], 5s)
  expect not state.plates.has("s") and not state.recent_stamps.has("s")

  undated = Report { belt: "main", reader: "gate", tags: ["s"], dated: none }
  expect tracking.record(edit state, undated, at(0s), at(5s)).is_empty() and state.plates.has("s")
}

test "a plate's last read, from before the clock was set back, doesn't undo its pull" {
  var state = open_restaurant()
  report(edit state, "gate", ["s"], 20m)
  if each(false, true) { report(edit state, "window", ["s"], 10m) }
  strays.pull(edit state, "s", at(11m))
  report(edit state, "gate", ["s"], 20m, delay: 1m)
  expect not state.plates.has("s")
}

test "a plate's reads aren't kept once their dates are past" {
  var state = open_restaurant()
  for second in [1, 2, 3, 2] { report(edit state, "gate", ["s"], second * 1s, delay: 5s) }
  expect state.recent_stamps.get("s") == [Stamp { dated: at(3s), belt: "main", reader: "gate" }]
}
