// Compares a city before and after a change, to say what it broke and what it mended.
import ./rules/city { City, Peak }
import ./rules/street { Street }
import ./rules/survey { Wave }
import ./words

pub type Tone = worse | changed | better

pub data Effect { tone: Tone, subject: Text, outcome: Text }

// The bad news comes first.
pub fn between(before: City, after: City, peak: Peak) -> List<Effect> {
  (on_phases(before, after, peak) + on_waves(before, after, peak)).sorted_by(it => Int(it.tone))
}

fn on_phases(before: City, after: City, peak: Peak) -> List<Effect> {
  (earlier, later) = (survey.shortfalls(before, peak), survey.shortfalls(after, peak))
  var found = List<Effect>()
  for id, junction in after.junctions {
    if earlier.get(id) == later.get(id) { continue }
    found.push(match later.get(id) {
      some(it) => Effect {
        tone: :worse,
        subject: junction.name,
        outcome: words.shortfall_title(it),
      }
      none => Effect { tone: :better, subject: junction.name, outcome: "Its phases fit now" }
    })
  }

  found
}

fn on_waves(before: City, after: City, peak: Peak) -> List<Effect> {
  // Streets are matched by position, which adding or deleting one upsets.
  if before.streets.size != after.streets.size { return [] }

  var found = List<Effect>()
  for index, road in after.streets {
    earlier = survey.of_street(before, peak, before.streets[index])
    if min(earlier.signals.size, road.stops.size) < 2 { continue }
    for at, wave in survey.of_street(after, peak, road).waves {
      (was, now) = (verdict(before, earlier.street, earlier.waves[at]), verdict(after, road, wave))
      if was == now { continue }
      subject = words.route(road, wave.direction)
      found.push(Effect {
        tone: compare(earlier.waves[at], wave),
        subject,
        outcome: "{was} → {now}",
      })
    }
  }

  found
}

fn verdict(town: City, road: Street, wave: Wave) -> Text {
  run = wave.unbroken_run() else return "broken at {words.breaks(town, road, wave)}"
  "{run.window.width} s"
}

fn compare(was: Wave, now: Wave) -> Tone {
  if score(now) < score(was) {
    :worse
  } else if score(now) > score(was) {
    :better
  } else {
    :changed
  }
}

// Fewer breaks are better, and then a wider window.
fn score(wave: Wave) -> (Int, Int) { (-wave.runs.size, wave.unbroken_run()?.window.width else 0) }
