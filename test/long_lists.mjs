#!/usr/bin/env node
// A request that's only waiting needs nobody's signature, so one technician can add any number.
// Nearly every screen lists them, so the time for that mustn't grow faster than the list does.
import assert from "node:assert"
import { call, invited, withServer } from "./helpers/server.mjs"

// The best of several tries, since other tests share the machine.
async function timeToList(person, count) {
  let best = Infinity
  for (let tries = 0; tries < 5; tries++) {
    const began = performance.now()
    assert.equal((await call(person, "jobs/open")).length, count)
    best = Math.min(best, performance.now() - began)
  }
  return Math.round(best)
}

await withServer({ SMTP: "log" }, async admin => {
  const sam = await invited(admin, "sam", "supervisor")
  const tess = await invited(admin, "tess", "technician")
  await call(admin, "people/assign", { id: tess.id, role: "technician", supervisor_id: sam.id })

  const inHours = count => new Date(Date.now() + count * 3_600_000).toISOString()
  const request = { plan: { valves: ["v19"], period: { start: inHours(1), end: inHours(2) } }, note: "" }
  const ask = async count => { while (count--) await call(tess, "requests/submit", request) }
  await ask(300)
  const short = await timeToList(sam, 300)
  await ask(2700)
  const long = await timeToList(sam, 3000)
  console.log(`300 jobs are listed in ${short} ms, and 3,000 in ${long} ms`)
  assert(long < 30 * short, "ten times the jobs took over thirty times as long")
})
