#!/usr/bin/env node
// Runs the built server with a very large mine: 200 trucks, a year of visits and 40 open updates.
// It books every stop that the overview suggests, and then tries backlogs of up to 200 updates.
// Then every truck changes its model, and drops half of those. Last come the largest imports,
// and a move of 52,000 later visits.
// No screen's query may take much longer than it takes to plan each truck once.
import assert from "node:assert/strict"
import { spawn } from "node:child_process"
import { setTimeout as sleep } from "node:timers/promises"

const password = "a-password"
const settings = { SMTP: "log", ADMIN_EMAIL: "admin@example.com", ADMIN_PASSWORD: password }
const server = spawn(process.env.PROGRAM, { env: { ...process.env, ...settings }, timeout: 240_000 })
process.on("exit", () => server.kill())

let log = ""
for (const stream of [server.stdout, server.stderr]) stream.on("data", chunk => (log += chunk))

async function waitForLog(pattern) {
  for (let tries = 0; tries < 600 && !pattern.test(log); tries++) await sleep(100)
  return log.match(pattern) ?? assert.fail(`the server never printed ${pattern}`)
}

async function post(name, args, cookie = "") {
  const headers = { "content-type": "application/json", cookie }
  const body = JSON.stringify(args)
  const reply = await fetch(`${process.env.URL}/_calls/${name}`, { method: "POST", headers, body })
  if (!reply.ok) assert.fail(`${name} got ${reply.status}: ${await reply.text()}`)
  return reply
}

// Returns a function that makes calls as this person.
async function signIn(email) {
  const reply = await post("account/sign_in", { email, password })
  const cookie = reply.headers.getSetCookie().map(line => line.split(";")[0]).join("; ")
  return async (name, args = {}) => (await post(name, args, cookie)).json()
}

async function invite(admin, role) {
  const email = `${role}@example.com`
  log = ""
  await admin("people/invite", { name: role, email, role })
  const [, code] = await waitForLog(/\/reset#([\w-]+)/)
  await post("reset/set_password", { code, password })
  return signIn(email)
}

await waitForLog(/^ready/m)
const admin = await signIn("admin@example.com")
const planner = await invite(admin, "planner")
const software = await invite(admin, "software")
const { today } = await admin("overview/get")
const inDays = days => new Date(Date.parse(today) + days * 86_400_000).toISOString().slice(0, 10)

// Nothing falls on the first two days, so it doesn't matter if midnight comes during the run.
let truck, update
for (let n = 0; n < 200; n++) {
  truck = await planner("trucks/add", { details: { number: `HT-${n}`, model: "Cat 793F" } })
  const first = { day: inDays(2 + (n % 7)), spare_minutes: 20 + (n % 40), work: "Service" }
  const repeat = { days_apart: 7, times: 52 }
  await planner("visits/book", { truck_id: truck, booking: { first, repeat } })
}

for (let n = 0; n < 40; n++) {
  const details = { name: `Update ${n}`, minutes: 10 + n, deadline: inDays(10 + 4 * n) }
  update = await software("updates/add", { details })
}

const queries = {
  "overview/get": {},
  "calendar/get": { week: 0 },
  "worklist/get": {},
  "truck_list/get": {},
  "truck_report/get": { id: truck },
  "update_report/list": {},
  "update_report/get": { id: update },
}

// A query that's over its limit is tried again, since the machine may have been busy.
async function timeWithin(limit, name, label) {
  for (let tries = 1; ; tries++) {
    const start = performance.now()
    await admin(name, queries[name])
    const taken = Math.round(performance.now() - start)
    if (taken < limit) return taken
    assert.ok(tries < 3, `${label}: ${name} took ${taken} ms, and may take ${limit}`)
  }
}

// The list of trucks plans each truck once, so it's a measure of the machine's speed.
async function checkTimes(label) {
  const once = await timeWithin(3000, "truck_list/get", label)
  const times = {}
  for (const name of Object.keys(queries)) times[name] = await timeWithin(15 * once + 200, name, label)
  console.log(`${label}, in ms: ${JSON.stringify(times)}`)
}

await checkTimes("40 updates that nearly fit")

const before = await admin("overview/get")
assert.equal(before.progress.on_time + before.progress.late + before.progress.no_room, 8000)
assert.ok(before.at_risk.length > 100)
for (const { id, stop } of before.at_risk) {
  const details = { day: stop.day, spare_minutes: stop.spare_minutes, work: "Software stop" }
  if (stop.booked) {
    await planner("visits/change", { id: stop.booked.id, details: { was: stop.booked.details, now: details } })
  } else {
    await planner("visits/book", { truck_id: id, booking: { first: details } })
  }
}

const after = await admin("overview/get")
assert.deepEqual(after.at_risk, [])
assert.equal(after.progress.on_time, 8000)
assert.deepEqual(after.progress.finish, before.finish_with_stops)

// A backlog that's too long for the visits gives the search for a stop the most lengths to try.
for (let n = 0; n < 60; n++) {
  const details = { name: `Backlog ${n}`, minutes: 5 + ((n * 37) % 86), deadline: inDays(5 + 5 * n) }
  await software("updates/add", { details })
}

await checkTimes("60 more that don't")

let seed = 1
function draw(low, high) {
  seed = (seed * 48_271) % 2_147_483_647
  return low + (seed % (high - low + 1))
}

// Each backlog takes the place of the last. Half of its updates name their model.
for (const [count, longest] of [[40, 90], [100, 20], [100, 60], [200, 10], [200, 30], [200, 90]]) {
  for (const { id, is_withdrawn } of (await admin("update_report/list")).updates) {
    if (!is_withdrawn) await software("updates/set_withdrawn", { id, is_withdrawn: true })
  }

  const [label, lastDay] = [`${count} updates of up to ${longest} min`, draw(100, 400)]
  for (let n = 0; n < count; n++) {
    const [minutes, deadline] = [draw(1, longest), inDays(draw(-5, lastDay))]
    const models = n % 2 ? ["Cat 793F"] : []
    await software("updates/add", { details: { name: `${label} ${n}`, minutes, deadline, models } })
  }

  await checkTimes(label)
}

const model = "Cat 794 AC"
const start = performance.now()
for (const { id, number } of (await admin("truck_list/get")).trucks) {
  const dropped = await planner("truck_report/would_drop", { id, model })
  assert.equal(dropped.length, 100)
  const details = { was: { number, model: "Cat 793F" }, now: { number, model } }
  const agreed_ids = dropped.map(job => job.update_id)
  await assert.rejects(planner("trucks/change", { id, details, agreed_ids: agreed_ids.slice(1) }), /would drop/)
  await planner("trucks/change", { id, details, agreed_ids })
  queries["update_report/get"].id = agreed_ids[0]
}

console.log(`200 changes of model took ${Math.round(performance.now() - start)} ms`)
assert.equal((await admin("update_report/get", queries["update_report/get"])).dropped_by.length, 200)
await checkTimes("100 updates that every truck has dropped")

async function timed(label, call) {
  const start = performance.now()
  const result = await call()
  console.log(`${label} took ${Math.round(performance.now() - start)} ms`)
  return result
}

// Each truck has `count` visits, whose orders are named after their days before any `delay`.
// A column that's ignored pads each line to `width` bytes.
function schedule(count, dayOf, { delay = 0, work = "Service", width = 0 } = {}) {
  const lines = ["Order,Truck,Day,Minutes,Work,Notes"]
  for (let n = 0; n < 200 * count; n++) {
    const day = dayOf(n % 200, Math.floor(n / 200))
    lines.push(`WO-${4_000_000 + day},HT-${n % 200},${inDays(day + delay)},45,"${work}",`.padEnd(width, "x"))
  }

  return { text: lines.join("\n"), is_whole_fleet: true }
}

// Returns how many visits it booked, changed and removed.
async function importTwice(label, given) {
  const { ready } = await timed(`Previewing ${label}`, () => planner("imports/preview", { given }))
  await timed(`Saving ${label}`, () => planner("imports/save", { given, fingerprint: ready.fingerprint }))
  assert.deepEqual((await planner("imports/preview", { given })).ready.changes, [])
  return [it => !it.was, it => it.was && it.now, it => !it.now].map(is => ready.changes.filter(is).length)
}

const weekly = schedule(52, (truck, week) => 2 + (truck % 7) + 7 * week)
assert.deepEqual(await importTwice("a year of weekly visits", weekly), [0, 10_400, 0])
await checkTimes("A year of orders")

// This is at both limits, and its second version moves every visit onto the next one's day.
const largest = delay => schedule(400, (_, day) => 2 + day, { delay, work: "w".repeat(80), width: 123 })
const booked = 10_400 + before.at_risk.filter(({ stop }) => !stop.booked).length
assert.deepEqual(await importTwice("80,000 rows", largest(0)), [80_000 - booked, booked, 0])
assert.deepEqual(await importTwice("80,000 moves", largest(1)), [0, 80_000, 0])
await checkTimes("80,000 visits")

const { text } = largest(1)
for (const tooMuch of [`${text}\nx`, text.padEnd(10_000_001, "x")]) {
  await assert.rejects(planner("imports/preview", { given: { ...weekly, text: tooMuch } }), /up to 80,000/)
}

const unclosed = "Order,Truck,Day" + '\na","'.repeat(80_000)
const dittos = text.replace(/,x*$/gm, ',"').replaceAll(`"${"w".repeat(80)}"`, "Service")
for (const allWrong of [text.replaceAll("HT-", "XT-"), unclosed, dittos]) {
  const given = { ...weekly, text: allWrong }
  const { wrong } = await timed("80,000 wrong lines", () => planner("imports/preview", { given }))
  assert.equal(wrong.length, 80_000)
}

const doneEarly = { ...weekly, text: text.replace(/\d{4}-\d\d-\d\d/g, inDays(-1)) }
const warned = await timed("80,000 past rows", () => planner("imports/preview", { given: doneEarly }))
assert.equal(warned.ready.dated_in_past.length, 80_000)

// Each piece of a cell that runs over a line break is looked for among the fleet's numbers.
const inPieces = n => `\nX${n},HT-${n},${inDays(600)},"${"é,".repeat(330_000)}\n"`
const pieces = { text: `Order,Truck,Day,Notes${[...Array(10).keys()].map(inPieces).join("")}`, is_whole_fleet: false }
const pieced = await timed("3,300,000 pieces", () => planner("imports/preview", { given: pieces }))
assert.equal(pieced.ready.changes.length, 10)

const wide = { ...weekly, text: `Order,Truck,Day${",x".repeat(500_000)}` }
const named = await timed("500,000 ignored columns", () => planner("imports/preview", { given: wide }))
assert.equal(named.ready.ignored_columns.length, 500_000)

const lone = schedule(1, () => 2, { delay: 500 })
assert.deepEqual(await importTwice("79,800 removals", lone), [0, 200, 79_800])

// Nothing limits a truck's visits. This one has one every day, so each moves onto another's day.
const busy = await planner("trucks/add", { details: { number: "HT-200", model } })
for (let run = 0; run < 1000; run++) {
  const first = { day: inDays(2 + 52 * run), spare_minutes: 45, work: "w".repeat(80) }
  await planner("visits/book", { truck_id: busy, booking: { first, repeat: { days_apart: 1, times: 52 } } })
}

let report = await planner("truck_report/get", { id: busy })
for (const firstDay of [3, 2]) {
  const [{ id, details: was }] = report.workload.visits
  const move = { id, details: { was, now: { ...was, day: inDays(firstDay) } }, moves_later: true }
  await timed("Moving 52,000 visits", () => planner("visits/change", move))
  const expected = report.workload.visits.map((it, n) => ({ ...it, details: { ...was, day: inDays(firstDay + n) } }))
  report = await planner("truck_report/get", { id: busy })
  assert.deepEqual(report.workload.visits, expected)
  assert.match(report.history[0].text, /\(51,?999 later visits moved too\)$/)
}

process.exit(0)
