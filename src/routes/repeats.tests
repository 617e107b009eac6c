// Reports that are sent more than once.
import json
import server/scenarios { move_clock, power_loss, start, wait }
import ../belt { Fixture, Layout }
import ../test_helpers/api {
  manager, now, plates, positions, presumed_taken, pull_lines, report, serve, staff, when_open,
  with_bar,
}
import ../test_helpers/live_belt { Post, with_live_belt }
import ../test_helpers/samples { layout }

with scenarios

test "a repeat from a reader whose clock is ahead doesn't bring back a plate that has gone" {
  when_open(() => {
    id = serve("a")
    wait(10s)
    dated = now() + 1s
    report("gate", ["a"], dated)
    for _ in 0..5 {
      for name in ["gate", "window"] { report(name, []) }
      wait(30s)
    }

    expect presumed_taken().has(id)
    report("gate", ["a"], dated)
    expect presumed_taken().has(id)
  })
}

// The plate is read at 10 s and 12 s, and then eaten. So it's missed at 70 s and at 120 s.
test "whatever the readers' clocks say, repeats neither hide a plate's going nor hasten it" {
  set_time_limit(120s)
  (gate_lead, hatch_lead) = (each(-2s, 0s, 1s, 5s), each(0s, 4s))
  first_repeat = each(15, 70, 135)
  when_open(() => {
    readers = layout.readers + [Fixture { name: "hatch", position_mm: 1_200 }]
    _ = manager().put("/belts/main", json.encode(Layout { ..layout, readers }))
    id = serve("a")
    var reads = List<(Text, Moment)>()
    for (name, pause, lead) in [("gate", 10s, gate_lead), ("hatch", 2s, hatch_lead)] {
      wait(pause)
      dated = now() + lead
      report(name, ["a"], dated)
      reads.push((name, dated))
    }

    wait(3s)
    for second in 15..=140 by 5 {
      for name in ["gate", "window"] { report(name, []) }
      if second >= first_repeat {
        for (name, dated) in reads { report(name, ["a"], dated) }
      }

      // The clocks leave the time of the second miss in doubt by up to 5 s.
      is_missing = presumed_taken().has(id)
      if second != 120 { expect is_missing == (second > 120) }
      wait(5s)
    }
  })
}

test "a report that's sent again leaves a plate where it is, though the reader's clock is ahead" {
  set_time_limit(120s)
  posts: List<Post> = [
    Post { name: "gate", position_mm: 1_000, lead: 4 },
    Post { name: "bar", position_mm: 1_200 },
    Post { name: "hatch", position_mm: 1_300 },
  ]

  is_gate_alone = each(false, true)
  with_live_belt(0, 100, if is_gate_alone { [posts[0]] } else { posts }, belt => {
    belt.serve()
    belt.run_to(13)
    if is_gate_alone {
      section = `{"from_mm":500,"to_mm":1100}`
      expect staff().post("/belts/main/shorten", section).status() == 200
    }

    belt.run_to(15)
    move_clock(500ms)
    belt.deliver(posts[0], 10, ["a"])
    expect belt.pulls_at(20) == ["a at sink by 90"] and positions() == [2_000]
    belt.run_to(90)
    expect belt.taken_at is none
  })
}

test "a repeat from a reader whose clock is ahead doesn't list a pulled serving as a stray" {
  when_open(with_bar, () => {
    id = serve("a")
    wait(10s)
    dated = now() + 4s
    report("gate", ["a"], dated)
    wait(1s)
    expect staff().post("/servings/{id}/pulled", "").status() == 200
    wait(5s)
    report("gate", ["a"], dated)
    expect pull_lines().is_empty()

    wait(1s)
    report("gate", ["a"], now())
    expect pull_lines() == ["a at door, late"]
    expect plates().json_at("plates.0.serving") == "null"
  })
}

fn serve_midway() -> Text {
  body = `{"tag":"a","dish":"tuna","belt":"main","position_mm":5000}`
  staff().post("/servings", body).text_at("id")
}

test "a repeat from a reader whose clock is ahead doesn't move the tag's next serving" {
  when_open(with_bar, () => {
    _ = serve("a")
    wait(10s)
    dated = now() + 4s
    report("gate", ["a"], dated)
    wait(1s)
    id = serve_midway()
    wait(5s)
    report("gate", ["a"], dated)

    listed = plates()
    expect positions()[0] / 10 == 550 and listed.text_at("plates.0.serving.id") == id
    expect listed.int_at("plates.0.serving.age_seconds") == 5
  })
}

test "a read that staff overtook hides no other, even with the same date" {
  when_open(with_bar, () => {
    dated = now() + 4s
    report("gate", ["s"], dated)
    expect staff().delete("/strays/s").status() == 204
    report("gate", ["s", "t"], dated)
    expect pull_lines() == ["t at door, late"]

    report("bar", ["s"], dated)
    expect pull_lines() == ["s at door, late", "t at door, late"]
  })
}

type Lead = Int where -2 <= it <= 5
type Pause = Int where 0 <= it <= 6
type Happening = gate_read(Lead) | bar_read(Lead) | pull | registration | pause(Pause) | restart

// Where tag "a" is, and its serving's id, or none if it's on no list.
fn whereabouts() -> (Int, Text?)? {
  listed = json.parse(plates().body)
  plate = listed.at("plates").item(0)
  (try plate.at("position_mm").as_int(), plate.at("serving").at("id").as_text().map(id => Text(id)))
}

// The belt is stopped, so only a read or a registration moves the plate.
test "no repeat undoes what staff did after it was first sent, and a new read always counts" (
  happenings: [Happening; 12],
) {
  set_time_limit(120s)
  when_open(with_bar, () => {
    _ = staff().post("/belts/main/stop", "")
    wait(5s)
    var sent = List<(Text, Moment)>(), overtaken = List<(Text, Moment)>()
    for happening in happenings {
      match happening {
        :gate_read(lead) | :bar_read(lead) => {
          (name, position) = if happening is :gate_read(_) {
            ("gate", 1_000)
          } else {
            ("bar", 2_000)
          }

          dated = now() + lead * 1s
          report(name, ["a"], dated)
          if lead >= 0 and not sent.has((Text(name), dated)) { expect whereabouts()?.0 == position }
          sent.push((name, dated))
        }
        :pull => if whereabouts() is some((_, serving)) {
          _ = match serving {
            some(id) => staff().post("/servings/{id}/pulled", "")
            none => staff().delete("/strays/a")
          }

          expect whereabouts() is none
          overtaken = sent
        }
        :registration => {
          _ = serve_midway()
          overtaken = sent
        }
        :pause(seconds) => wait(seconds * 1s)
        :restart => {
          power_loss()
          start([])
        }
      }

      before = whereabouts()
      for (name, dated) in overtaken {
        report(name, ["a"], dated)
        expect whereabouts() == before
      }
    }
  })
}
