// Recent jobs in a table, with what each of them found.
import fields
import extra/data_table { DataTable }
import ../../share/footprint { property_count }
import ../../share/wording { job_title, street_names, streets_of }
import ../../src/jobs { Summary }
import ./town_clock { day_and_clock }

data LogRow {
  number: Int,
  title: Text,
  streets: Text,
  start: Moment,
  technician: Text,
  properties: Int,
  status: Text,
  finding: Text,
}

LogRow is fields.Fields

fn LogRow.new(job: Summary) -> LogRow {
  dry = streets_of(job.standing.valves, job.standing_together)
  LogRow {
    number: job.number,
    title: job_title(job.standing.valves, job.standing_together),
    streets: street_names(dry),
    start: job.standing.period.start,
    technician: job.technician,
    properties: property_count(dry),
    status: job.status.label,
    finding: job.finding?.label else "",
  }
}

pub view JobLog(jobs: [Summary]) {
  live columns = [
    data_table.column("title", "Streets", also_shows: ["streets"]),
    data_table.column("number", "Job"),
    data_table.column("start", "Start"),
    data_table.column("technician", "Technician", filter: true),
    data_table.column("properties", "Properties"),
    data_table.column("status", "Status", filter: true),
    data_table.column("finding", "Finding"),
  ]
  live rows = jobs.map(job => LogRow(job))
  live table = data_table.table(@rows, row => "{row.number}", @columns, default_sort: "-number")

  <DataTable table={@table} label="Job log" empty="No jobs yet.">
    view cell(row, field) {
      match field {
        "title" => <a class="row-link" href="/jobs/{row.number}">{row.title}</a>
        "start" => "{day_and_clock(row.start)}"
        else => "{@table.cell_text(row, field)}"
      }
    }
  </DataTable>
}
