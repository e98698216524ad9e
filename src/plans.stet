// A plan is a saved recommendation for all of the open notices. Making one buys nothing.
import error
import format
import json { Json }
import sql { Row }
import time { Date }
import server/db { Page, Tx }
import server/http { Created }
import server/owned
import server/row
import server/verbs { Verbs }
import ./access { Buyer, Reader }
import ./appraisals
import ./calendar
import ./limits
import ./notices { Notice }
import ./planner { Line, Recommendation }

pub fn add_routes(edit router: access.Router) {
  router.with(http.Options { cpu: 20s }, group => {
    group.change_after("POST /plans", work_out_plan, save_plan)
  })

  router.read("GET /plans", list_plans)
  router.query("GET /plans/:id", show_plan)
}

pub data Plan {
  id: Int,
  made_on: Date,
  made_by: Int,
  is_best: Bool,
  approved_on: Date?,
  approved_by: Int?,
}

pub Plan is Row
pub Plan is Json { writes_null = true }

data PlanView is Json {
  plan: format.Flat<Plan>,
  pallets: Int,
  cost_cents: Int,
  saving_cents: Int,
  holding_cents: Int,
  lines: List<Line>,
}

fn Plan.view(self, take lines: List<Line>) -> PlanView {
  lines.sort_by(line => line.notice_id)
  PlanView {
    plan: format.Flat(self),
    pallets: lines.sum(line => line.pallets),
    cost_cents: lines.sum(line => line.cost_cents),
    saving_cents: lines.sum(line => line.saving_cents),
    holding_cents: lines.sum(line => line.holding_cents),
    lines,
  }
}

pub fn lines_of(edit tx: Tx, plan_id: Int) -> List<Line> {
  tx.all<Line>("""
    select notice_id, product_id, worthwhile_pallets,
      coalesce(worthwhile_without_forecast, worthwhile_pallets) as worthwhile_without_forecast,
      limited_by, pallets, cost_cents, saving_cents, holding_cents, sold_out_on
    from {access.plan_lines()} where plan_id = {plan_id} order by notice_id
    """)
}

// The search runs outside any transaction, so it holds nobody up. What it read may change before
// the plan is saved, as it may afterward, so an approval checks everything again.
fn work_out_plan(_: Buyer, take _key: http.CallKey, request: http.Request) -> Recommendation {
  today = calendar.today()
  (prospects, room) = db.snapshot(tx => {
    open = tx.all<Notice>("select * from {notices.open_notices(today)} order by id")
    (appraisals.load(edit tx, open, today), limits.free_room(edit tx))
  })

  request.compute(() => planner.recommend(prospects, room))
}

data NewLine is Row { plan_id: Int, line: Line }

fn save_plan(buyer: Buyer, edit tx: Tx, recommended: Recommendation) -> Created<PlanView> {
  plan = row.required(tx.execute_one<Plan>("""
    insert into {access.plans_for(buyer)} (made_on, made_by, is_best)
    values ({calendar.today()}, {buyer.id}, {recommended.is_best})
    returning *
    """))

  new_lines = recommended.lines.map(line => NewLine { plan_id: plan.id, line })
  _ = tx.insert_all(access.plan_lines_for(buyer), new_lines)
  Created(plan.view(recommended.lines))
}

fn list_plans(_: Reader, paging: owned.Wanted<100>) -> Page<Plan> {
  db.page<Plan>(access.plans(), "id desc", paging.page())
}

fn show_plan(_: Reader, edit tx: Tx, id: Int) -> PlanView {
  error.found(tx.find<Plan>(access.plans(), id)).view(lines_of(edit tx, id))
}
