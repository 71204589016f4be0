import random
import waitroom { Options, Timeout }
import ./referee { Id, Referee, Source, Step }

type Few = Int where 1 <= it <= 3

test "any steps keep the rules" (steps: List<Step>, max_open: Few, tries_per_source: Few) {
  set_time_limit(120s)
  var referee = Referee.new(Options { max_open, tries_per_source })
  for step in steps { referee.play(step) }
  referee.finish()
}

// Generated steps are soon all rejections. These make deeper graphs, since needs mostly point to a
// slightly smaller id.
test "a long run keeps the rules" (seed: u64, max_open: Few, tries_per_source: Few) {
  set_time_limit(120s)
  var rng = random.new(seed), options = Options { max_open, tries_per_source }
  if rng.below(3) == 0 { options.count_limit = 1 + rng.below(6) }

  var referee = Referee.new(options)
  id_count = 6 + rng.below(35)
  for _ in 0..200 {
    referee.play(random_step(edit rng, id_count))
    maybe_fail(edit referee, edit rng, seed)
  }

  referee.finish()
}

// Nothing arrives here, so the same ids stay missing through many reconnections and timeouts.
test "sources that keep dropping out keep the rules" (
  seed: u64,
  max_open: Few,
  tries_per_source: Few,
) {
  set_time_limit(120s)
  var rng = random.new(seed), referee = Referee.new(Options { max_open, tries_per_source })
  for _ in 0..100 {
    id = Id(rng.below(4))
    source = Source.all[rng.below(3)]
    steps: List<Step> = match rng.below(20) {
      0 => [:decline(id, source)]
      1 => [:remove_source(source)]
      2 => [:reject(id + 4), :forget(id + 4)]
      3..=5 => [:forget(id), :submit([id + 4], [id], source)]
      6..=11 => [:remove_source(source), :add_source(source)]
      else => [:poll(u8(rng.below(15)))]
    }

    for step in steps { referee.play(step) }
    maybe_fail(edit referee, edit rng, seed)
  }

  referee.finish()
}

// Many ids are missing at once here, and many are declined, so they often wait for one source.
test "paced sources keep the rules" (seed: u64, tries_per_source: Few) {
  set_time_limit(120s)
  var rng = random.new(seed), referee = Referee.new(paced_options(edit rng, tries_per_source))
  id_count = 6 + rng.below(20)
  for _ in 0..200 {
    // Now and then the network goes down, and all that happens is polls.
    if rng.below(25) == 0 {
      for _ in 0..rng.below(12) { referee.play(:poll(u8(rng.below(15)))) }
    }

    id = Id(rng.below(id_count))
    source = Source.all[rng.below(3)]
    referee.play(match rng.below(20) {
      0..=2 => :submit([Id(id_count + rng.below(10))], [id, Id(rng.below(id_count))], source)
      3..=8 => :decline(id, if rng.below(3) == 0 { source } else { :bo })
      9..=12 => :poll(u8(rng.below(8)))
      13 => :heard_from(source)
      else => random_step(edit rng, id_count)
    })

    maybe_fail(edit referee, edit rng, seed)
  }

  referee.finish()
}

// Wide items need runs of the ids below 26, which then share counts, while others come and go on
// top of them.
test "ids that block the same items keep the rules" (seed: u64, tries_per_source: Few) {
  set_time_limit(120s)
  var rng = random.new(seed), referee = Referee.new(paced_options(edit rng, tries_per_source))
  for _ in 0..120 {
    (file, top) = (Id(rng.below(26)), Id(30 + rng.below(10)))
    source = Source.all[rng.below(3)]
    steps: List<Step> = match rng.below(30) {
      0 | 1 => {
        needs = List.filled_by(9 + rng.below(4), i => Id((file + i) % 26))
        needs.map(id => Step.forget(id)) + [:submit([Id(26 + rng.below(4))], needs, source)]
      }
      2..=6 => [:submit([top], [Id(26 + rng.below(top - 26))], source)]
      7 => [:submit([top], [file], source)]
      8 | 9 => {
        id = Id(26 + rng.below(14))
        [:reject(id), :forget(id)]
      }
      10..=12 => List.filled_by(1 + rng.below(5), i => Step.decline(Id(file + i), source))
      13 | 14 => [:one_is_answered(u8(rng.below(256)), List.filled(rng.below(2), file))]
      15 => [:heard_from(source), :next]
      16 => [:remove_source(source)]
      else => [:poll(u8(rng.below(15)))]
    }

    for step in steps { referee.play(step) }
    maybe_fail(edit referee, edit rng, seed)
  }

  referee.finish()
}

fn paced_options(edit rng: random.Rng, tries_per_source: Few) -> Options {
  var options = Options { max_open: 1 + rng.below(10), tries_per_source }
  if rng.below(3) > 0 { options.max_open_per_source = 1 + rng.below(3) }
  if rng.below(3) > 0 { options.rest = Timeout(1s * (1 + rng.below(20))) }
  if rng.below(2) == 0 { options.max_rest = Timeout(1s * (1 + rng.below(50))) }
  if rng.below(4) == 0 { options.count_limit = 1 + rng.below(4) }
  options
}

// No request fails in a third of the runs, so that those still have as many timeouts.
fn maybe_fail(edit referee: Referee, edit rng: random.Rng, seed: u64) {
  if seed % 3 == 0 { return }
  match rng.below(10) {
    0 => referee.play(:failed(Id(rng.below(6)), Source.all[rng.below(3)]))
    1 | 2 => referee.play(:one_fails(u8(rng.below(256))))
    else => {}
  }
}

fn random_step(edit rng: random.Rng, id_count: Int) -> Step {
  id = Id(rng.below(id_count))
  source = Source.all[rng.below(3)]
  match rng.below(40) {
    0 => :reject(id)
    1 => :mark_present(id)
    2 => :add_source(source)
    3 => :remove_source(source)
    4..=7 => :forget(id)
    8..=10 => :decline(id, source)
    11..=13 => :next
    14..=23 => :poll(u8(rng.below(12)))
    else => {
      var provides: List<Id> = [id], needs = List<Id>()
      if rng.below(8) == 0 { provides.push(Id(rng.below(id_count))) }
      if rng.below(8) == 0 { provides.clear() }
      for _ in 0..[0, 1, 1, 1, 1, 2, 2, 3][rng.below(8)] {
        need = if rng.below(12) == 0 { rng.below(id_count) } else { id - 1 - rng.below(3) }
        if need >= 0 { needs.push(Id(need)) }
      }

      :submit(provides, needs, source)
    }
  }
}
