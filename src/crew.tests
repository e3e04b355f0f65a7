// Every helper that scenes share about the crew and its jobs. Those for joining, signing in and
// inviting are in account.tests and people.tests, and `play` is in main.tests.
import calls { ExportCall, Seen }
import tasks
import test_tabs { BrowserTab, css }
import time
import server/scenarios { Checkpoint, last_as_reply, TestClient, wait }
import ../share/plan { Period, Plan }
import ../share/role { Role }
import ../share/status { Status }
import ../share/town { Valve }
import ./account { signed_in }
import ./faults
import ./handovers
import ./jobs
import ./people { id_of, invited }
import ./requests { Request }
import ./reviews
import ./valves
import ./widenings

// ## People

// Tess and Theo are technicians, and Sam supervises both. Lia is customer liaison, Finn is the fire
// service's contact, and Cora is in the control room.
pub data Crew {
  tess: TestClient,
  theo: TestClient,
  sam: TestClient,
  lia: TestClient,
  finn: TestClient,
  cora: TestClient,
}

pub fn Crew.new() -> Crew {
  (sam, sam_id) = invited("Sam", :supervisor)
  Crew {
    tess: technician("Tess", sam_id),
    theo: technician("Theo", sam_id),
    sam,
    lia: invited("Lia", :liaison).0,
    finn: invited("Finn", :fire).0,
    cora: invited("Cora", :control).0,
  }
}

pub fn technician(name: Str, supervisor_id: Text) -> TestClient {
  (client, id) = invited(name, :technician)
  signed_in("admin").send(Server.people.assign(id, :technician, supervisor_id))
  client
}

// Tom is a third technician, whom Sue supervises.
pub fn tom_and_sue() -> (TestClient, TestClient) {
  (sue, sue_id) = invited("Sue", :supervisor)
  (technician("Tom", sue_id), sue)
}

pub fn give_role(name: Str, role: Role, supervisor_id: Text? = none) {
  admin = signed_in("admin")
  admin.send(Server.people.assign(id_of(admin, name), role, supervisor_id))
}

pub fn disable(name: Str) {
  admin = signed_in("admin")
  admin.send(Server.people.set_disabled(id_of(admin, name), true))
}

// ## Plans

// Hours count from midnight on the day that a scene starts, which is just after 09:00.
pub fn hour(count: Int) -> Moment { (time.parse("2027-03-01T00:00:00Z") else never) + 1h * count }

pub fn plan_for(valves: [Valve], from: Int = 9, to: Int = 11) -> Plan {
  Plan { valves, period: Period { start: hour(from), end: hour(to) } }
}

// The valves that isolate some streets. Mill Lane has only homes, and School Lane has a school and
// a hydrant. Mill Lane and Tannery Row each feed one of the two bridges to the south bank.
pub const mill_lane: List<Valve> = [:v9, :v12, :v14]
pub const tannery_row: List<Valve> = [:v11, :v13, :v15]
pub const school_lane: List<Valve> = [:v4, :v7, :v9]
pub const around_v12: List<Valve> = [:v9, :v10, :v13, :v14]  // Mill Lane and High Street

// ## Doing things

// Requests a shutoff, and returns its number.
pub fn ask(person: TestClient, valves: [Valve], from: Int = 9, to: Int = 11) -> Int {
  person.send(Server.requests.submit(plan_for(valves, from, to), ""))
}

pub fn seen_by(person: TestClient, job: Int) -> Seen<Request> {
  Seen.of(person.send(Server.jobs.detail(job)).request)
}

// The call that signs a request as it is now.
pub fn signing(person: TestClient, job: Int) -> ExportCall<()> {
  Server.reviews.sign(seen_by(person, job))
}

// Has each desk sign that needs to.
pub fn Crew.approve(self, job: Int) {
  for reviewer in [copy @sam, copy @lia, copy @finn] {
    if reviewer.send(Server.jobs.detail(job)).summary.may_sign {
      reviewer.send(signing(reviewer, job))
    }
  }

  @cora.send(signing(@cora, job))
}

pub fn Crew.approved(
  self,
  person: TestClient,
  valves: [Valve],
  from: Int = 9,
  to: Int = 11,
) -> Int {
  job = ask(person, valves, from, to)
  @approve(job)
  job
}

// What the person is told, or "" if the call works.
pub fn refusal<T: Owned>(person: TestClient, call: ExportCall<T>) -> Text {
  _ = person.send(call) catch error { return error.message }
  ""
}

// Returns the reason, once it has checked that job 1 and its history are as they were.
pub fn harmless_refusal(crew: Crew, person: TestClient, call: ExportCall<()>) -> Text {
  before = crew.cora.send(Server.jobs.detail(1))
  reason = refusal(person, call)
  expect crew.cora.send(Server.jobs.detail(1)) == before
  reason
}

// Has people make their calls at the same time, and returns each one's HTTP status.
pub fn race(racers: [(TestClient, ExportCall<()>)]) -> List<Int> {
  simulate(only: [], () => tasks.map_index(racers.size, i => {
    racers[i].0.post_call(racers[i].1).status()
  }))
}

pub fn close(person: TestClient, job: Int, chosen: [Valve]) {
  for valve in chosen {
    person.send(Server.valves.begin_closing(job, valve))
    person.send(Server.valves.confirm_closed(job, valve))
  }
}

// The call by which the control room records a valve open.
pub fn seen_open(job: Int, valve: Valve) -> ExportCall<()> {
  Server.valves.confirm_seen_open(job, valve, true, "Theo Marsh")
}

pub fn reopen(person: TestClient, job: Int, chosen: [Valve]) {
  for valve in chosen { person.send(Server.valves.confirm_open(job, valve)) }
}

// Goes to the job's next valve, and finds that it won't shut.
pub fn report_faulty(person: TestClient, job: Int, valve: Valve) {
  person.send(Server.valves.begin_closing(job, valve))
  person.send(Server.faults.report(job, valve))
}

// The call that hands a job over from whoever has it now.
pub fn handing(crew: Crew, job: Int, to: Str) -> ExportCall<()> {
  charge = crew.cora.send(Server.jobs.detail(job)).charge
  Server.handovers.hand_over(Seen.of(charge), id_of(signed_in("admin"), to))
}

// Takes a moment to read the screen, as a person would.
pub fn read_and_press(tab: BrowserTab, instruction: Str, button: Str) {
  wait(2s)
  expect tab.texts(css("h1")) == [instruction]
  tab.click(button)
}

// ## Looking

pub fn status(person: TestClient, job: Int) -> Status {
  person.send(Server.jobs.detail(job)).summary.status
}

pub fn shut_for(crew: Crew, job: Int) -> List<Valve> {
  crew.cora.send(Server.jobs.detail(job)).summary.shut
}

// Who the person is shown as having signed job 1, with "" for a desk that hasn't.
pub fn signers(person: TestClient) -> List<Text> {
  person.send(Server.jobs.detail(1)).approvals.map(approval => approval.signed?.name else "")
}

// Each mail that they've had.
pub fn mail_bodies(name: Str, since: Checkpoint) -> List<Text> {
  wait(10s)
  since.outgoing_calls("MAIL {name}@example.com").map(call => last_as_reply([copy call]).body)
}

// The first line of each.
pub fn mail_to(name: Str, since: Checkpoint) -> List<Text> {
  mail_bodies(name, since).map(body => Text(body.lines()[0]))
}

// ## Where scenes start
// In each of these, job 1 is Tess's, for Mill Lane until 11:00, and she shut V9 at 09:00.

// It's that minute past 09:00.
pub fn with_v9_shut(minute: Int = 30) -> Crew {
  crew = Crew()
  close(crew.tess, crew.approved(crew.tess, mill_lane), [:v9])
  wait(1m * minute)
  crew
}

// She has pressed "I'm at V12", at that minute past 09:00.
pub fn at_v12(minute: Int) -> Crew {
  crew = with_v9_shut(minute: minute)
  crew.tess.send(Server.valves.begin_closing(1, :v12))
  crew
}

// She has reported V12 at 09:20.
pub fn after_the_report() -> Crew {
  crew = at_v12(minute: 20)
  crew.tess.send(Server.faults.report(1, :v12))
  crew
}

// She has then asked to widen around V12 until 12:00, and Sam and Finn have signed.
pub fn nearly_widened() -> Crew {
  crew = after_the_report()
  crew.tess.send(Server.widenings.ask(1, around_v12, hour(12)))
  for person in [copy crew.sam, copy crew.finn] { person.send(signing(person, 1)) }
  crew
}
