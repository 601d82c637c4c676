import ./ascent { ClimbError }
import ./basket { Basket, Item, full_basket, parse_basket }
import ./notation { Line, parse_line }

fn rescue(marks: Str, from: Cubits = 0, packed: Str = "bread,dates,jar") -> Rescue {
  Rescue(Ascent(parse_line(marks), parse_basket(packed)), from)
}

// For each added half hold, how many of the writer's marks come before it.
fn Rescue.places(self) -> List<Int> {
  @origins.filter(origin => origin.is_added).map(origin => origin.index)
}

test "a steady groove is kept for as long as it can be" {
  rescued = rescue("//^.")
  expect rescued.places() == [37] and rescued.added_count() == 1
  expect rescued.played.line == parse_line("//^.".repeat(9) + "/,/^")
  expect rescued.played.arrived() == full_basket
}

test "the fewest may begin far below the danger, with several in one place" {
  expect rescue("^^..").places() == [1, 1, 33, 37]
}

test "a basket with no jar may need fewer, and an empty one needs none" {
  counts = ["jar", "dates", "bread", "nothing"].map(packed => rescue("^", 0, packed).added_count())
  expect counts == [4, 1, 1, 0]
}

test "a safe line is left as it is" { expect rescue("/,").places().is_empty() }

test "nothing is added until after the mark that first reaches the height" {
  expect rescue("^", 30).places() == [15, 16, 17, 18, 19]
  expect rescue("^", 29).places() == [15, 16, 17, 18, 19]
  expect rescue("^", 39).places().is_empty()
}

test "slipping lower doesn't put the rescue off, and what spilled before it stays spilled" {
  rescued = rescue("^^vv", 34)
  expect rescued.places() == [64, 72] and rescued.written.steps[64].before.height == 32
  expect rescued.played.arrived().items() == [:bread, :dates]
}

test "what the mark that reaches the height spills is past saving" {
  expect rescue("/", 33).played.arrived() == full_basket
  expect rescue("/", 34).played.arrived().items() == [:bread, :dates]
}

// A plain model, which knows nothing of the search. It writes half holds in at these places, and
// plays that.
fn with_half_holds(written: Ascent, places: [Int]) -> Ascent {
  var line = written.steps.map(step => step.mark)
  for place in reverse places { line.insert(place, :half_hold) }
  Ascent(line, written.packed)
}

// Tries every way to add `count` more to those `chosen`, the latest first.
fn latest_way(written: Ascent, aboard: [Item], chosen: [Int], first: Int, count: Int) -> List<Int>?
    fails ClimbError {
  if count == 0 {
    return if with_half_holds(written, chosen).arrived().items() == aboard {
      copy chosen
    } else {
      none
    }
  }

  for place in reverse first..written.steps.size {
    if latest_way(written, aboard, chosen + [place], place, count - 1) is some(way) { return way }
  }

  none
}

// A second model, for rescues with too many ways to try. It climbs from the ground, and keeps the
// best way to each rope. It tries waits of up to three of the slowest swings.
fn best_way(written: Ascent, aboard: [Item], first: Int) -> List<Int>? {
  var ways = Map.of_pairs([(Rope {}, List<Int>())])
  for place, step in written.steps {
    var next = Map<Rope, List<Int>>()
    for rope, way in ways {
      var waiting = rope, longer = copy way
      for _ in 0..=if place < first { 0 } else { 24 } {
        after = waiting.after_playing(step.mark)
        is_beaten = next.get(after) is some(known) and rank(known) <= rank(longer)
        if not is_beaten and aboard.all(item => after.width() <= item.limit) {
          next[after] = longer
        }

        waiting = waiting.after_playing(:half_hold)
        longer.push(place)
      }
    }

    ways = next
  }

  ways.values().min_by(way => rank(way))
}

fn rank(places: [Int]) -> (Int, List<Int>) { (places.size, places.map(place => -place)) }

fn expect_rescue_of_model(written: Ascent, from: Cubits, max_tries: Int) {
  reached = written.steps.find_where(step => step.after.height >= from) else panic("it arrives")
  first = if from == 0 { 0 } else { reached + 1 }
  aboard = written.packed.items()
    .filter(item => written.steps[..first].all(step => step.after.width() <= item.limit))
  rescued = Rescue(written, from)
  places = rescued.places()
  expect places.all(place => place >= first) and places == best_way(written, aboard, first)
  expect rescued.played == with_half_holds(written, places)
  expect rescued.played.arrived().items() == aboard

  // The ways multiply with each half hold, so the first model goes only as far as it can afford to.
  var tries = 1
  for count in 0..=places.size {
    if tries > max_tries { break }
    way = latest_way(written, aboard, [], first, count)
    expect if count < places.size { way is none } else { way == places }
    tries = tries * (written.steps.size - first + count) / (count + 1)
  }
}

test "the rescue is the one that trying every way finds" (
  line: Line,
  packed: Basket,
  from: Cubits,
) {
  expect_rescue_of_model(Ascent(line, packed) catch _ { return }, from, 500)
}

test "so are rescues that need several half holds" {
  (marks, from) = each(("^", 0), ("^", 30), ("^/", 0), ("^^,", 20), ("^^v", 31), ("^.", 28))
  packed = parse_basket(each("jar", "dates", "bread"))
  expect_rescue_of_model(Ascent(parse_line(marks), packed), from, 50_000)
}

test "a line that keeps crossing between two paces, or lingers near the top, is rescued too" {
  (heaves, groove) = (each(4, 9, 14, 16), each("^vv", "^,v,v"))
  marks = "^".repeat(heaves) + groove.repeat(20) + "^".repeat(20)
  expect_rescue_of_model(Ascent(parse_line(marks), full_basket), 0, 1)
}

test "a rescued ascent may last six hours, and no longer" {
  set_time_limit(120s)
  (climb, wait) = ("^".repeat(15), ".".repeat(32_378))
  expect rescue("{climb}^{wait}^^^^", 30).played.steps.last()?.tick == 64_799
  expect rescue("{climb}^{wait}.^^^^", 30) fails TooLong {}
}
