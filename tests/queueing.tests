// Checks README.md's advice on choosing a timeout, for a source that answers one request at a time.

import waitroom { Options, Timeout }
import ./helpers { TextRoom, at, drain, send }

data Run { outcome: Text, took: Duration, requests: Int }

// ann sends b, which needs 100 files, and takes this long over each request, oldest first.
fn sync(options: Options, each_answer: Duration) -> Run {
  var room = TextRoom.new(options), asked = List<Text>(), answered = 0
  send(edit room, "b", List.filled_by(100, i => "f{i + 1}").join(" "))
  loop {
    elapsed = each_answer * answered
    asked.append(room.poll(at(elapsed)).map(request => request.id))
    if drain(edit room).first_where(line => line.starts_with("b")) is some(outcome) {
      return Run { outcome, took: elapsed, requests: asked.size }
    }

    send(edit room, asked[answered])
    answered += 1
  }
}

test "a timeout that doesn't cover a source's queue rejects an item that it would have supplied" {
  run = sync(Options {}, 1s)
  expect run.outcome == "b: it needs f26, and no source supplied f26" and run.took == 30s
}

test "a longer timeout, or a shorter queue, has each file requested once" {
  options = each(Options { timeout: 20s }, Options { max_open_per_source: 6 })
  expect sync(options, 1s) == Run { outcome: "b", took: 100s, requests: 100 }
}

type Small = Int where 1 <= it <= 30

test "any timeout that covers the queue will do" (
  max_open: Small,
  per_source: Small,
  seconds: Small,
  has_rest: Bool,
) {
  set_time_limit(120s)
  each_answer = 1s * seconds
  timeout = Timeout(each_answer * min(max_open, per_source))
  var options = Options { timeout, max_open, max_open_per_source: per_source }
  if has_rest { options.rest = 30s }
  expect sync(options, each_answer) == Run { outcome: "b", took: each_answer * 100, requests: 100 }
}
