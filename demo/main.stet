// Syncs some commits from two mirrors, starting from the tips of three branches. One mirror is
// down, one branch has a forged commit, and another has a parent that nobody kept.

import waitroom { Item, Options, Room }

type Mirror = north | south
data Commit { id: Text, parents: List<Text> = [], is_signed: Bool = true }
type Commits = Room<Text, Mirror, Commit>
type Reply = found(Commit) | not_found | silence

const on_south: List<Commit> = [
  Commit { id: "feature", parents: ["base"] },
  Commit { id: "fix", parents: ["base"] },
  Commit { id: "base", parents: ["v1"] },
  Commit { id: "backdoor", parents: ["base"], is_signed: false },
]

// Stands in for the network.
fn fetch(id: Str, mirror: Mirror) -> Reply {
  if mirror is :north { return :silence }
  :found(on_south.first_where(commit => commit.id == id) else return :not_found)
}

fn submit(edit room: Commits, commit: Commit, source: Mirror) {
  room.submit(Item { value: commit, provides: [commit.id], needs: commit.parents, source })
}

fn import_what_is_ready(edit room: Commits) {
  while room.next() is some(outcome) {
    match outcome {
      :released(item) => if item.value.is_signed {
        Console.print("imported {item.value.id}")
      } else {
        // What needs this commit hasn't been released yet, so it's still in time to stop that.
        room.reject(item.value.id, "no signature")
      }
      :rejected(item, chain) => Console.print("dropped {item.value.id}: {chain}")
      :duplicate(_) => {}
      :conflict(item, _) => panic("{item.value.id} provides only one id")
    }
  }
}

fn main() {
  var room = Commits.new(Options { timeout: 200ms, tries_per_source: 1 })
  room.mark_present("v1")
  room.add_source(:south)
  submit(edit room, Commit { id: "main", parents: ["feature", "fix"] }, :north)
  submit(edit room, Commit { id: "nightly", parents: ["backdoor"] }, :north)
  submit(edit room, Commit { id: "legacy", parents: ["v0"] }, :north)

  while room.size() > 0 {
    requests = room.poll(Clock.monotonic())
    for request in requests {
      Console.print("asking {request.source} for {request.id}")
      match fetch(request.id, request.source) {
        :found(commit) => submit(edit room, commit, request.source)
        :not_found => room.decline(request.id, request.source)
        :silence => {}
      }
    }

    import_what_is_ready(edit room)
    if requests.is_empty() and room.next_deadline() is some(deadline) {
      _ = Timer.sleep(deadline - Clock.monotonic())
    }
  }
}
