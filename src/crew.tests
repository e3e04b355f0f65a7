// The people and the plans that the scenes share.
import calls { ExportCall, Seen }
import time
import server/scenarios { TestClient, wait }
import ../share/plan { Period, Plan }
import ../share/status { Status }
import ../share/town { Valve }
import ./account { signed_in }
import ./faults
import ./jobs
import ./people { invited }
import ./requests { Request }
import ./reviews
import ./valves

// Tess and Theo are technicians, and Sam supervises both. Lia is customer liaison, Finn is the fire
// service's contact, and Cora is in the control room.
pub data Crew {
  tess: TestClient,
  theo: TestClient,
  sam: TestClient,
  lia: TestClient,
  finn: TestClient,
  cora: TestClient,
}

pub fn Crew.new() -> Crew {
  (sam, sam_id) = invited("Sam", :supervisor)
  Crew {
    tess: technician("Tess", sam_id),
    theo: technician("Theo", sam_id),
    sam,
    lia: invited("Lia", :liaison).0,
    finn: invited("Finn", :fire).0,
    cora: invited("Cora", :control).0,
  }
}

pub fn technician(name: Str, supervisor_id: Text) -> TestClient {
  (client, id) = invited(name, :technician)
  signed_in("admin").send(Server.people.assign(id, :technician, supervisor_id))
  client
}

// Tom is a third technician, whom Sue supervises.
pub fn tom_and_sue() -> (TestClient, TestClient) {
  (sue, sue_id) = invited("Sue", :supervisor)
  (technician("Tom", sue_id), sue)
}

// Hours count from midnight on the day that a scene starts, which is just after 09:00.
pub fn hour(count: Int) -> Moment { (time.parse("2027-03-01T00:00:00Z") else never) + 1h * count }

pub fn plan_for(valves: [Valve], from: Int = 9, to: Int = 11) -> Plan {
  Plan { valves, period: Period { start: hour(from), end: hour(to) } }
}

// The valves that isolate some streets. Mill Lane has only homes, and School Lane has a school and
// a hydrant. Mill Lane and Tannery Row each feed one of the two bridges to the south bank.
pub const mill_lane: List<Valve> = [:v9, :v12, :v14]
pub const tannery_row: List<Valve> = [:v11, :v13, :v15]
pub const school_lane: List<Valve> = [:v4, :v7, :v9]
pub const around_v12: List<Valve> = [:v9, :v10, :v13, :v14]  // Mill Lane and High Street

// Requests a shutoff, and returns its number.
pub fn ask(person: TestClient, valves: [Valve], from: Int = 9, to: Int = 11) -> Int {
  person.send(Server.requests.submit(plan_for(valves, from, to), ""))
}

pub fn seen_by(person: TestClient, job: Int) -> Seen<Request> {
  Seen.of(person.send(Server.jobs.detail(job)).summary.request)
}

// The call that signs a request as it is now.
pub fn signing(person: TestClient, job: Int) -> ExportCall<()> {
  Server.reviews.sign(seen_by(person, job))
}

// Has each desk sign that needs to.
pub fn Crew.approve(self, job: Int) {
  for reviewer in [copy @sam, copy @lia, copy @finn] {
    if reviewer.send(Server.jobs.detail(job)).summary.may_sign {
      reviewer.send(signing(reviewer, job))
    }
  }

  @cora.send(signing(@cora, job))
}

pub fn Crew.approved(
  self,
  person: TestClient,
  valves: [Valve],
  from: Int = 9,
  to: Int = 11,
) -> Int {
  job = ask(person, valves, from, to)
  @approve(job)
  job
}

pub fn status(person: TestClient, job: Int) -> Status {
  person.send(Server.jobs.detail(job)).summary.status
}

// What the person is told, or "" if the call works.
pub fn refusal<T: Owned>(person: TestClient, call: ExportCall<T>) -> Text {
  _ = person.send(call) catch error { return error.message }
  ""
}

pub fn close(person: TestClient, job: Int, chosen: [Valve]) {
  for valve in chosen {
    person.send(Server.valves.begin_closing(job, valve))
    person.send(Server.valves.confirm_closed(job, valve))
  }
}

// The call by which the control room records a valve open.
pub fn seen_open(job: Int, valve: Valve) -> ExportCall<()> {
  Server.valves.confirm_seen_open(job, valve, true, "Theo Marsh")
}

pub fn reopen(person: TestClient, job: Int, chosen: [Valve]) {
  for valve in chosen { person.send(Server.valves.confirm_open(job, valve)) }
}

pub fn shut_for(crew: Crew, job: Int) -> List<Valve> {
  crew.cora.send(Server.jobs.detail(job)).summary.shut
}

// Goes to the job's next valve, and finds that it won't shut.
pub fn report_faulty(person: TestClient, job: Int, valve: Valve) {
  person.send(Server.valves.begin_closing(job, valve))
  person.send(Server.faults.report(job, valve))
}

// Job 1 is Tess's, for Mill Lane until 11:00. She has shut V9, and has reported V12 at 09:20.
pub fn after_the_report() -> Crew {
  crew = Crew()
  close(crew.tess, crew.approved(crew.tess, mill_lane), [:v9])
  wait(20m)
  report_faulty(crew.tess, 1, :v12)
  crew
}
