#!/usr/bin/env node
// A scene's relay treats every mailbox alike, so this runs one of its own. A mailbox that's full or
// unknown mustn't hold up anyone else's mail, or its owner's once it's mended.
import assert from "node:assert"
import { createServer } from "node:net"
import { createInterface } from "node:readline"
import { call, eventually, hear, invited, withServer } from "./helpers/server.mjs"

const refusals = {}, refused = new Set(), news = { tess: [], theo: [], tom: [] }

const relay = createServer(socket => {
  let name, mail = null
  const reply = line => socket.write(`${line}\r\n`)
  reply("220 ready")
  createInterface({ input: socket, crlfDelay: Infinity }).on("error", () => {}).on("line", line => {
    if (mail === null) {
      const recipient = line.match(/^RCPT TO:<(\w+)@/)?.[1]
      name = recipient ?? name
      if (line === "DATA") mail = ""
      if (refusals[recipient]) refused.add(recipient)
      reply(refusals[recipient] ?? (line === "DATA" ? "354 go on" : line === "QUIT" ? "221 bye" : "250 ok"))
    } else if (line !== ".") {
      mail += `${line}\n`
    } else {
      hear(mail.replaceAll("=\n", ""))
      news[name]?.push(...mail.match(/^Subject: Job 1 (.*)/m)?.slice(1) ?? [])
      mail = null
      reply("250 ok")
    }
  })
})

await new Promise(resolve => relay.listen(0, "127.0.0.1", resolve).unref())
const settings = { SMTP: `127.0.0.1:${relay.address().port}`, MAIL_FROM: "app@example.com", SITE_URL: process.env.URL }
await withServer(settings, async admin => {
  const sam = await invited(admin, "sam", "supervisor"), cora = await invited(admin, "cora", "control")
  const technicians = {}
  for (const name of Object.keys(news)) {
    technicians[name] = await invited(admin, name, "technician")
    await call(admin, "people/assign", { id: technicians[name].id, role: "technician", supervisor_id: sam.id })
  }

  const inHours = count => new Date(Date.now() + count * 3_600_000).toISOString()
  const plan = { valves: ["v19"], period: { start: inHours(1), end: inHours(2) } }
  await call(technicians.tess, "requests/submit", { plan, note: "" })
  const detail = () => call(cora, "jobs/detail", { number: 1 })
  const handTo = async name => call(cora, "handovers/hand_over", { seen: (await detail()).charge, to_id: technicians[name].id })

  refusals.tess = "452 4.2.2 mailbox full"
  refusals.tom = "550 5.1.1 no such user"
  for (const reviewer of [sam, cora]) await call(reviewer, "reviews/sign", { seen: (await detail()).request })
  await handTo("theo")
  await handTo("tom")
  await eventually(() => news.theo.length === 2 && refused.size === 2)
  assert.deepEqual(news, { tess: [], theo: ["has been handed to theo", "has been handed to tom"], tom: [] })

  refusals.tess = refusals.tom = undefined
  await handTo("tess")
  await eventually(() => news.tess.length === 3 && news.tom.length === 1)
  assert.deepEqual(news.tess, ["is approved", "has been handed to theo", "has been handed to tess"])
  assert.deepEqual(news.tom, ["has been handed to tess"])
})
