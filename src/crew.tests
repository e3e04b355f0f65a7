// The people and the plans that the scenes share.
import time
import server/scenarios { TestClient }
import ../share/plan { Period, Plan }
import ../share/town { Valve }
import ./account { signed_in }
import ./people { invited }

// Tess and Theo are technicians, and Sam supervises both. Lia is customer liaison, Finn is the fire
// service's contact, and Cora is in the control room.
pub data Crew {
  tess: TestClient,
  theo: TestClient,
  sam: TestClient,
  lia: TestClient,
  finn: TestClient,
  cora: TestClient,
}

pub fn Crew.new() -> Crew {
  (sam, sam_id) = invited("Sam", :supervisor)
  Crew {
    tess: technician("Tess", sam_id),
    theo: technician("Theo", sam_id),
    sam,
    lia: invited("Lia", :liaison).0,
    finn: invited("Finn", :fire).0,
    cora: invited("Cora", :control).0,
  }
}

pub fn technician(name: Str, supervisor_id: Text) -> TestClient {
  (client, id) = invited(name, :technician)
  signed_in("admin").send(Server.people.assign(id, :technician, supervisor_id))
  client
}

// Hours count from midnight on the day that a scene starts, which is just after 09:00.
pub fn hour(count: Int) -> Moment { (time.parse("2027-03-01T00:00:00Z") else never) + 1h * count }

pub fn plan_for(valves: [Valve], from: Int = 9, to: Int = 11) -> Plan {
  Plan { valves, period: Period { start: hour(from), end: hour(to) } }
}
