// Times whole visits, from bytes to bytes, with the screen and the diary.

import keypet { Act, Bedtime, Care }
import extra/timing
import keypet/stock { pufflet }

const hour = 3600
const day = 24 * hour
const year = 365 * day

fn main() {
  var acts = List<Act>()
  for at in 0..year by 8 * hour {
    for care in [Care.wake, :clean, :feed, :play] { acts.push(Act { at, care }) }
  }

  bedtime = Act { at: 0, care: :set_bedtime(Bedtime(10 * hour, 9 * hour)) }
  eggs = timing.inputs([keypet.lay_egg(pufflet, 0)])
  report = timing.run((edit bench) => {
    bench.time("one second", eggs, egg => keypet.visit(pufflet, egg, [], 1))
    bench.time("a year alone", eggs, egg => keypet.visit(pufflet, egg, [], year))
    bench.time("a year of care", eggs, egg => keypet.visit(pufflet, egg, acts, year))
    bench.time("a year with a bedtime", eggs, egg => keypet.visit(pufflet, egg, [bedtime], year))
    bench.time("a whole life", eggs, egg => keypet.visit(pufflet, egg, [], Int.max_value()))
  })

  Console.print(report.text())
}
