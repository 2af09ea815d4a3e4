// Makes every call on causes and on their total, each within a limit, for the scripts that time
// them.

import risks { Cause, Causes }
import tasks

pub fn try_calls_on_causes(list: [Cause], limits: tasks.Limits) {
  causes = tasks.isolated(limits, () => Causes.of(list))
  total = causes.total
  middle = total.stretches[total.stretches.size / 2].from

  _ = tasks.isolated(limits, () => causes.shares())
  _ = tasks.isolated(limits, () => causes.shares(before: middle))
  _ = tasks.isolated(limits, () => causes.given_lasted(middle))
  _ = tasks.isolated(limits, () => causes.converted(7, 7, :half_even))
  _ = tasks.isolated(limits, () => total.converted(1, 12, :up))
  _ = tasks.isolated(limits, () => total.plus(total.delayed(0.5)))

  // A total can have the least rate there is. Half of that is a tie, which would be refused if it
  // were rounded to zero, as `:half_even` would do.
  _ = tasks.isolated(limits, () => total.scaled(0.5, :half_up))

  _ = tasks.isolated(limits, () => total.spliced(middle, total.scaled(2)))
  _ = tasks.isolated(limits, () => (total.expected_life(), total.expected_remaining_life(middle)))
  _ = tasks.isolated(limits, () => total.stretches.map(stretch => {
    (total.rate_at(stretch.from), total.chance_of_lasting(stretch.from))
  }))
}
