// Valves that won't shut: those that are faulty now, and every report and repair.
import fields
import extra/data_table { DataTable }
import widgets/dialog
import ../../src/faults { Report }
import ./layout { Shell }
import ./town_clock { day_and_clock }

view FaultsScreen() at "/faults" in Shell {
  live reports = await Server.faults.all()

  <title>"Faults"</title>
  <main class="flow">
    <h1>"Faults"</h1>
    <FaultyValves reports={@reports.filter(report => report.repaired is none)}/>
    <section><h2>"Reports and repairs"</h2><FaultLog reports={@reports}/></section>
  </main>
}

pub view FaultyValves(reports: List<Report>) {
  if reports.is_empty() { return }
  <section class="card stack" aria-label="Faulty valves">
    <h2>"Faulty valves"</h2>
    <ul class="list faulty-valves">
      for report in reports { <FaultyValve report={report}/> }
    </ul>
  </section>
}

view FaultyValve(report: Report) {
  var is_asking = false

  label = report.valve.label()

  <li>
    <div>
      <strong>"{label}: {report.valve.cover}"</strong>
      <small>"Reported by {report.reported.name}, {day_and_clock(report.reported.at)}"</small>
    </div>
    if report.may_repair {
      <button on.click={@is_asking = true}>"Mark {label} repaired"</button>
    }
    if @is_asking {
      <dialog.Dialog aria-label="Mark this valve repaired" on.close={@is_asking = false}>
        <h2>"Has {label} been repaired?"</h2>
        <p>"The jobs that it stops will go on, with the signatures that they had."</p>
        <div class="pair">
          <button class="big" autofocus on.click={@is_asking = false}>"Not yet"</button>
          <button class="primary big" on.click={await Server.faults.mark_repaired(report.number)}>
            "Yes, it's repaired"
          </button>
        </div>
      </dialog.Dialog>
    }
  </li>
}

data LogRow {
  number: Int,
  valve: Text,
  job: Int,
  reported: Moment,
  reporter: Text,
  repaired: Moment?,
  repairer: Text,
}

LogRow is fields.Fields

fn LogRow.new(report: Report) -> LogRow {
  LogRow {
    number: report.number,
    valve: report.valve.label(),
    job: report.job_number,
    reported: report.reported.at,
    reporter: report.reported.name,
    repaired: report.repaired?.at,
    repairer: report.repaired?.name else "",
  }
}

view FaultLog(reports: [Report]) {
  live columns = [
    data_table.column("valve", "Valve", filter: true),
    data_table.column("job", "Job"),
    data_table.column("reported", "Reported"),
    data_table.column("reporter", "Reported by"),
    data_table.column("repaired", "Repaired"),
    data_table.column("repairer", "Marked repaired by"),
  ]
  live rows = reports.map(report => LogRow(report))
  live table = data_table.table(@rows, row => "{row.number}", @columns, default_sort: "-reported")

  <DataTable table={@table} label="Reports and repairs" empty="No valve has been reported.">
    view cell(row, field) {
      match field {
        "job" => <a href="/jobs/{row.job}">"Job {row.job}"</a>
        "reported" => "{day_and_clock(row.reported)}"
        "repaired" => "{row.repaired.map(day_and_clock) else "Not yet"}"
        else => "{@table.cell_text(row, field)}"
      }
    }
  </DataTable>
}
