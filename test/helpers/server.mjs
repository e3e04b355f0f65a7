// Starts the built server for a script, and calls it as the page would.
import assert from "node:assert"
import { spawn } from "node:child_process"
import { randomUUID } from "node:crypto"
import { setTimeout as sleep } from "node:timers/promises"

const { PROGRAM, URL } = process.env
const password = "a-long-password"
let log = ""

// An invitation's link is looked for in what's heard, so a script with its own relay passes that on.
export const hear = text => log += text

// Gives `script` the admin, and stops the server afterwards.
export async function withServer(settings, script) {
  const env = { ...process.env, ADMIN_EMAIL: "admin@example.com", ADMIN_PASSWORD: password, ...settings }
  const server = spawn(PROGRAM, { env, timeout: 300_000 })
  for (const output of [server.stdout, server.stderr]) output.on("data", hear)
  try {
    await eventually(() => fetch(`${URL}/healthz`).then(reply => reply.ok, () => false))
    await script(await signedIn("admin"))
  } finally {
    server.kill()
  }
}

export async function eventually(find) {
  for (let tries = 0; tries < 600; tries++) {
    const found = await find()
    if (found) return found
    await sleep(100)
  }
  assert.fail(log)
}

export async function call(person, path, args = {}) {
  const reply = await fetch(`${URL}/_calls/${path}`, {
    method: "POST",
    headers: { "content-type": "application/json", "idempotency-key": randomUUID(), origin: URL, cookie: person.cookie ?? "" },
    body: JSON.stringify(args),
  })
  const text = await reply.text()
  assert(reply.ok, `${path}: ${text}`)
  person.cookie ||= reply.headers.getSetCookie().map(cookie => cookie.split(";")[0]).join("; ")
  return text && JSON.parse(text)
}

async function signedIn(name) {
  const person = {}
  await call(person, "account/sign_in", { email: `${name}@example.com`, password })
  return person
}

export async function invited(admin, name, role) {
  log = ""
  await call(admin, "people/invite", { name, email: `${name}@example.com`, role })
  const [, code] = await eventually(() => log.match(/\/reset#([\w.-]+)/))
  await call({}, "reset/set_password", { code, password })
  const { id } = (await call(admin, "people/list")).find(person => person.name === name)
  return { ...await signedIn(name), id }
}
