// What the user can choose about a room's requests.

pub type Positive = Size where it >= 1
pub type Timeout = Duration where it > 0s

pub data Options {
  // How long a source has to answer before another is asked.
  timeout: Timeout = 10s,

  // How many requests may be open at once, to all sources together.
  max_open: Positive = 16,

  // How many of a source's requests for an id may time out or fail before it's no longer asked for
  // that id.
  tries_per_source: Positive = 2,

  // Ids that block at least this many items count as equal. Exact counts can take quadratic time on
  // a large graph, and a limit bounds what each arrival costs. README.md has figures.
  count_limit: Positive? = none,

  // How long a source is left alone after a request times out or fails, if it hasn't been heard
  // from since that was sent. Such a request then uses no try, but two of them set its id back.
  rest: Timeout? = none,

  // A rest doubles each time that the source stays silent, up to this.
  max_rest: Timeout = 5m,

  // How many requests may be open at once to any one source.
  max_open_per_source: Positive? = none,
}
