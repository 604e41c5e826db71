// Workers seldom move, and only to a nearby firm, so every two groupings are weakly linked.

import random
import within { Model }

data Wage { worker: Int, firm: Int, team: Int, year: Int, pay: F64 }

// A manager runs a firm for eight years and then moves to the next. An agency serves a few firms.
// A job is one of three in a firm.
type Teams = managers | agencies | jobs

fn draw_wages(teams: Teams, seed: Int, reach: Int, mobility: F64) -> List<Wage> {
  var rng = random.new(seed), wages = List<Wage>()
  for worker in 0..6_000 {
    var firm = rng.below(600), job = rng.below(3)
    start = rng.below(20)
    for year in start..start + 5 {
      if rng.chance(mobility) { firm = max(0, firm + rng.between(-reach, reach)) }
      if rng.chance(mobility) { job = rng.below(3) }
      (employer, team) = match teams {
        :managers => (firm, firm + (year + firm * 7 % 11) / 8)
        :agencies => (firm, firm / 2 + job)
        :jobs => (3 * firm + job, 5 * firm + year / 5)
      }

      wages.push(Wage { worker, firm: employer, team, year, pay: rng.normal() })
    }
  }

  wages
}

fn model_of(wages: [Wage]) -> Model<Wage, Int> {
  var model = Model<Wage, Int>.new(wages, wage => wage.pay)
  model.add_grouping("worker", wage => wage.worker)
  model.add_grouping("firm", wage => wage.firm)
  model.add_grouping("team", wage => wage.team)
  model
}

test "workers, firms and managers take tens of sweeps" {
  wages = draw_wages(:managers, 0, reach: 5, mobility: 0.1)
  expect model_of(wages).fit(max_sweeps: 100) succeeds
}

// Without neighborhoods, the worst of these take over 600.
test "no such model takes many hundreds of sweeps" {
  set_time_limit(120s)
  (reach, mobility) = each((2, 0.03), (5, 0.03), (20, 0.03), (5, 0.1))
  wages = draw_wages(each(Teams.all), each(0..4), reach, mobility)
  expect model_of(wages).fit(max_sweeps: 350) succeeds
}
