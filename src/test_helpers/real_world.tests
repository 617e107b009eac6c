// What really happens in the dining room, which the service only hears of from readers. Their
// reports may be late, out of order, repeated or lost.
import ./model { Message, Ring }

pub data RealPlate { belt: Text, cell: Int }

// How a reader's reports get to the service.
pub data Link {
  heartbeat: Int = 1_000,  // how often it reports when nothing passes
  delay: Int = 0,
  read_delay: Int = 0,  // more delay for a report that has tags, so that later ones overtake it
  repeat_after: Int? = none,
  outage: (Int, Int) = (0, 0),  // its reports are lost between these times
  next_number: Int? = none,
}

data Flight { message: Message, arrives: Int, is_repeat: Bool }

pub type RealWorld {
  pub plates: Map<Text, RealPlate> = Map(),    // by tag
  pub links: Map<(Text, Text), Link> = Map(),  // by belt and reader
  flights: List<Flight> = [],

  // The tags that a reader which seemed to be working has failed to report in turn, in reports
  // with no number.
  pub slighted: Set<Text> = Set(),
}

pub fn RealWorld.new() -> RealWorld { RealWorld {} }

// Moves the plates on to `now`, and returns the reports that reach the service then.
pub fn RealWorld.tick(edit self, belts: Map<Text, Ring>, now: Int) -> List<Message> {
  for name, ring in belts {
    var arrivals = List<(Int, Text)>()
    for tag in @plates.keys() {
      edit plate = @plates[tag]
      if plate.belt != name or not ring.moves(plate.cell, now) { continue }
      plate.cell = ring.next_cell(plate.cell)
      arrivals.push((plate.cell, tag))
    }

    for reader in ring.plan.readers {
      tags = arrivals.filter(arrival => arrival.0 == reader.cell).map(arrival => copy arrival.1)
      @send(Message { belt: name, reader: reader.name, tags, at: now })
    }
  }

  @deliver(now)
}

fn RealWorld.send(edit self, take message: Message) {
  key = (copy message.belt, copy message.reader)
  link = @links.get(key) else Link {}
  if message.tags.is_empty() and message.at % link.heartbeat != 0 { return }

  message.number = link.next_number
  @links[key] = Link { ..link, next_number: link.next_number.map(it => it + 1) }

  (from, to) = link.outage
  if from < message.at < to {
    if message.number is none and to - from <= 60_000 { @slighted.extend(message.tags) }
    return
  }

  arrives = message.at + link.delay + if message.tags.is_empty() { 0 } else { link.read_delay }
  @flights.push(Flight { message, arrives, is_repeat: false })
  if link.repeat_after is some(gap) {
    @flights.push(Flight { message, arrives: arrives + gap, is_repeat: true })
  }
}

fn RealWorld.deliver(edit self, now: Int) -> List<Message> {
  arrived = @flights.filter(flight => flight.arrives <= now).map(flight => copy flight.message)
  @flights.retain(flight => flight.arrives > now)
  for Flight { message, is_repeat, .. } in @flights {
    if is_repeat or message.tags.is_empty() or message.number is not none { continue }
    is_overtaken = arrived.any(
      other => other.belt == message.belt
        and other.reader == message.reader
        and other.at > message.at
    )
    if is_overtaken { @slighted.extend(message.tags) }
  }

  arrived
}
