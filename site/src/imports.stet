// Previews an import, carries it out and undoes it. rules/import_plan.stet decides what it does.
import page
import ./clock
import ./rules/books { Entry }
import ./rules/import_plan { ImportPlan, plan_import, reports_for }
import ./rules/refusal { Refusal }
import ./rules/timesheet/row { Row }
import ./staff
import ./vault { Turn, in_turn }

// What an import would do if nothing here changed first.
pub fn plan_for_import(rows: [Row], ticked: Set<Int>) -> ImportPlan {
  plan_import(rows, ticked, vault.accounts, staff.consultants, clock.today)
}

// Carries out the plan that was shown, unless it's no longer the plan. Any client's name, or
// anyone's grade, could make a difference to that. Returns the import's id.
pub fn import_work(rows: List<Row>, ticked: Set<Int>, shown: ImportPlan) -> Text {
  import_id = page.uuid()
  await in_turn(
    shown.client_ids(),
    turn => await log_as_shown(turn, import_id, rows, ticked, shown),
    is_for_all: true,
  )
  import_id
}

fn log_as_shown(turn: Turn, import_id: Text, rows: [Row], ticked: Set<Int>, shown: ImportPlan) {
  claim before vault.change { last plan_for_import returned plan and plan == shown }
  claim before vault.with_team(_, joining, leaving, _) {
    last plan_for_import returned plan
      and plan == shown
      and leaving.is_empty()
      and every _, it in joining { shown.newcomers.has(it) }
  }

  claim vault.set_grade never called
    and vault.set_consultant never called
    and vault.remove_consultant never called

  if plan_for_import(rows, ticked) != shown { fail Refusal.out_of_date }

  await vault.with_team(turn, staff.with_new_ids(shown.newcomers), [], () => {
    // Nothing waits in here, so the accounts are stored all or none.
    for id in shown.client_ids() {
      reports = reports_for(shown.outcomes, id)
      vault.change(turn, id, account => account.log_import(import_id, reports, clock.today))
    }
  })
}

// Returns the entries that were removed. Any of these clients may have been deleted since.
pub fn undo_import(import_id: Text, client_ids: List<Text>) -> List<Entry> {
  await in_turn(client_ids, turn => {
    var removed = List<Entry>()
    for id in client_ids {
      removed += vault.accounts.get(id)?.entries_of_import(import_id) else continue
      vault.withdraw_import(turn, id, import_id)
    }

    removed
  })
}
