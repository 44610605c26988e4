#!/usr/bin/env node
// Gives the built server a full campaign of the longest names, in the largest pastes. It then kills
// the server, and checks that the pyramid and the list have them all after a restart. Last, it
// counts their spare names against the longest gift table.
import assert from "node:assert/strict"
import { spawn } from "node:child_process"
import { once } from "node:events"
import { setTimeout as sleep } from "node:timers/promises"

const { PROGRAM, URL: site } = process.env
const chair = { email: "chair@example.com", password: "a-long-enough-password" }
let server
let cookie = ""

process.on("exit", () => server?.kill("SIGKILL"))
setTimeout(() => assert.fail("the test took over a minute"), 60_000).unref()

async function start() {
  const env = { ...process.env, ADMIN_EMAIL: chair.email, ADMIN_PASSWORD: chair.password }
  server = spawn(PROGRAM, { env, stdio: "inherit" })
  while (!(await fetch(`${site}/healthz`).then(reply => reply.ok, () => false))) await sleep(50)
}

async function kill() {
  server.kill("SIGKILL")
  await once(server, "exit")
}

async function call(name, args) {
  const reply = await fetch(`${site}/_calls/${name}`, {
    method: "POST",
    headers: { "content-type": "application/json", origin: site, cookie },
    body: JSON.stringify(args),
  })
  const body = await reply.text()
  assert.ok(reply.ok, `${name} gave ${reply.status}: ${body}`)
  cookie ||= reply.headers.getSetCookie().map(line => line.split(";")[0]).join("; ")
  return body && JSON.parse(body)
}

await start()
await call("account/sign_in", chair)
const id = await call("campaigns/start", { name: "New wing", goal: 500_000, ends_on: null })
for (let paste = 0; paste < 20; paste++) {
  const line = (_, i) => `${10_000 + paste * 500 + i}${"𠮷".repeat(95)}\t2,500\t${"𠮷".repeat(300)}`
  const lines = Array.from({ length: 500 }, line).join("\n")
  assert.equal((await call("pasting/add_all", { campaign_id: id, lines })).added, 500)
}

await kill()
await start()
console.time("the pyramid")
const { pyramid } = await call("campaigns/overview", { id })
console.timeEnd("the pyramid")
assert.deepEqual(pyramid.tiers.map(tier => tier.tally.prospects), [0, 0, 0, 0, 0, 10_000])

console.time("the list")
assert.equal((await call("prospects/list", { campaign_id: id })).length, 10_000)
console.timeEnd("the list")

console.time("the list with last activity")
const dated = await call("activity/list", { campaign_id: id })
console.timeEnd("the list with last activity")
assert.equal(dated.length, 10_000)
for (const { prospect, last_activity } of [dated[0], dated.at(-1)]) {
  assert.equal(last_activity, (await call("history/of_prospect", { id: prospect.ask.id }))[0].at)
}
assert.ok(dated.every(it => it.last_activity))

await assert.rejects(call("pasting/add_all", { campaign_id: id, lines: "Vera $5" }), /400.*no more fit/)

// The top level lends 9,900 names to the next. The two cover $249,901, so 101 places are still kept.
const was = await call("campaigns/plan", { id })
const level = (_, i) => ({ id: i, amount: 2_500 - i, gifts: i ? 100_000 : 1, prospects_per_gift: 100 })
const now = { ...was, levels: Array.from({ length: 15 }, level), uses_spare: true }
await call("campaigns/replan", { id, change: { was, now } })
console.time("the pyramid with spare names")
const { tiers } = (await call("campaigns/overview", { id })).pyramid
console.timeEnd("the pyramid with spare names")
assert.deepEqual(tiers.map(tier => tier.names), [100, 9_900, ...Array(13).fill(0)])
assert.deepEqual(tiers.map(tier => tier.not_needed), [0, 99_801, ...Array(12).fill(100_000), 99_999])
await kill()
