import waitroom { Item, Options, Outcome, Room }

pub type TextRoom = Room<Text, Text, Text>

pub const readme_options = Options { rest: 30s, max_open_per_source: 6, count_limit: 1_000 }

// Submits an item, whose ids are given as words. Its value is the ids that it provides.
pub fn send(edit room: TextRoom, provides: Str, needs: Str = "", source: Str = "ann") {
  room.submit(Item { value: provides, provides: words(provides), needs: words(needs), source })
}

fn words(text: Str) -> List<Text> { text.words().map(word => "{word}") }

// Describes all that the room has to hand back.
pub fn drain(edit room: TextRoom) -> List<Text> {
  var lines = List<Text>()
  while room.next() is some(outcome) { lines.push(describe(outcome)) }
  lines
}

pub fn describe(outcome: Outcome<Text, Text, Text>) -> Text {
  match outcome {
    :released(item) => item.value
    :rejected(item, chain) => "{item.value}: {chain}"
    :duplicate(item) => "{item.value} is a duplicate"
    :conflict(item, taken) => "{item.value} conflicts on {taken.join(" ")}"
  }
}

pub fn at(elapsed: Duration) -> MonotonicTime { MonotonicTime.distant_past() + elapsed }

// Polls the room, and describes the requests.
pub fn poll(edit room: TextRoom, elapsed: Duration = 0s) -> List<Text> {
  room.poll(at(elapsed)).map(request => "{request.id} from {request.source}")
}

// A room in which ann has sent b, which needs a, and has been asked for a at 0s.
pub fn room_that_asked_ann(options: Options = Options {}) -> TextRoom {
  var room = TextRoom.new(options)
  send(edit room, "b", "a")
  expect poll(edit room) == ["a from ann"] and room.source_status("ann") == :awake
  room
}

// How b is described once its room has given up on a.
pub const b_is_rejected = "b: it needs a, and no source supplied a"
