#!/usr/bin/env node
// A request that's only waiting needs nobody's signature, so one technician can add any number.
// Nearly every screen lists them, so the time for that mustn't grow faster than the list does.
import assert from "node:assert"
import { spawn } from "node:child_process"
import { randomUUID } from "node:crypto"
import { setTimeout as sleep } from "node:timers/promises"

const { PROGRAM, URL } = process.env
const password = "a-long-password"
const settings = { SMTP: "log", ADMIN_EMAIL: "admin@example.com", ADMIN_PASSWORD: password }
const server = spawn(PROGRAM, { env: { ...process.env, ...settings }, timeout: 300_000 })
let log = ""
for (const output of [server.stdout, server.stderr]) output.on("data", text => log += text)

async function eventually(find) {
  for (let tries = 0; tries < 600; tries++) {
    const found = await find()
    if (found) return found
    await sleep(100)
  }
  assert.fail(log)
}

async function call(person, path, args = {}) {
  const reply = await fetch(`${URL}/_calls/${path}`, {
    method: "POST",
    headers: { "content-type": "application/json", "idempotency-key": randomUUID(), origin: URL, cookie: person.cookie ?? "" },
    body: JSON.stringify(args),
  })
  const text = await reply.text()
  assert(reply.ok, `${path}: ${text}`)
  person.cookie ||= reply.headers.getSetCookie().map(cookie => cookie.split(";")[0]).join("; ")
  return text && JSON.parse(text)
}

async function signedIn(name) {
  const person = {}
  await call(person, "account/sign_in", { email: `${name}@example.com`, password })
  return person
}

async function invited(admin, name, role) {
  log = ""
  await call(admin, "people/invite", { name, email: `${name}@example.com`, role })
  const [, code] = await eventually(() => log.match(/\/reset#([\w.-]+)/))
  await call({}, "reset/set_password", { code, password })
  const { id } = (await call(admin, "people/list")).find(person => person.name === name)
  return { ...await signedIn(name), id }
}

// The best of several tries, since other tests share the machine.
async function timeToList(person, count) {
  let best = Infinity
  for (let tries = 0; tries < 5; tries++) {
    const began = performance.now()
    assert.equal((await call(person, "jobs/open")).length, count)
    best = Math.min(best, performance.now() - began)
  }
  return Math.round(best)
}

try {
  await eventually(() => fetch(`${URL}/healthz`).then(reply => reply.ok, () => false))
  const admin = await signedIn("admin")
  const sam = await invited(admin, "sam", "supervisor")
  const tess = await invited(admin, "tess", "technician")
  await call(admin, "people/assign", { id: tess.id, role: "technician", supervisor_id: sam.id })

  const inHours = count => new Date(Date.now() + count * 3_600_000).toISOString()
  const request = { plan: { valves: ["v19"], period: { start: inHours(1), end: inHours(2) } }, note: "" }
  const ask = async count => { while (count--) await call(tess, "requests/submit", request) }
  await ask(300)
  const short = await timeToList(sam, 300)
  await ask(2700)
  const long = await timeToList(sam, 3000)
  console.log(`300 jobs are listed in ${short} ms, and 3,000 in ${long} ms`)
  assert(long < 30 * short, "ten times the jobs took over thirty times as long")
} finally {
  server.kill()
}
