#!/usr/bin/env node
// Runs the built server with a very large mine: 200 trucks, a year of visits and up to 200 updates.
// The stages share that mine, so each is passed whatever it counts on an earlier one to have saved.
import assert from "node:assert/strict"
import { admin, inDays, planner, software } from "./support/server.mjs"
import { checkScreens, timed } from "./support/timing.mjs"

const [firstModel, secondModel] = ["Cat 793F", "Cat 794 AC"]

async function main() {
  const { truck, weekly } = await addFleet()
  const update = await listUpdatesThatNearlyFit()
  await checkScreens("40 updates that nearly fit", { truck, update })
  const stopsBooked = await bookEveryStop({ outstanding: 200 * 40 })

  await listBacklog()
  await checkScreens("60 more that don't", { truck, update })
  const onlyForFirstModel = await tryDrawnBacklogs({ truck, update })
  const dropped = await changeEveryModel(onlyForFirstModel)
  await checkScreens("100 updates that every truck has dropped", { truck, update: dropped })

  await giveOrdersTo(weekly)
  await checkScreens("A year of orders", { truck, update: dropped })
  const largest = await importLargest({ visitsSaved: 200 * weekly.count + stopsBooked })
  await checkScreens("80,000 visits", { truck, update: dropped })
  await previewTooMuch(largest)
  await previewWrongLines(largest)
  await previewAsDoneEarly(largest)
  await previewHugeLines()
  await removeAllButOneEach({ visitsSaved: 80_000 })

  await moveManyLaterVisits()
}

// ## Planning

// Returns one of the trucks, and how their visits fall. Nothing falls on the first two days, so it
// doesn't matter if midnight comes during the run.
async function addFleet() {
  const weekly = { count: 52, dayOf: (truck, week) => 2 + (truck % 7) + 7 * week }
  let truck
  for (let n = 0; n < 200; n++) {
    truck = await planner("trucks/add", { details: { number: `HT-${n}`, model: firstModel } })
    const first = { day: inDays(weekly.dayOf(n, 0)), spare_minutes: 20 + (n % 40), work: "Service" }
    const repeat = { days_apart: 7, times: weekly.count }
    await planner("visits/book", { truck_id: truck, booking: { first, repeat } })
  }

  return { truck, weekly }
}

// Returns one of them.
async function listUpdatesThatNearlyFit() {
  let update
  for (let n = 0; n < 40; n++) {
    const details = { name: `Update ${n}`, minutes: 10 + n, deadline: inDays(10 + 4 * n) }
    update = await software("updates/add", { details })
  }

  return update
}

// Returns how many of the stops were new visits.
async function bookEveryStop({ outstanding }) {
  const before = await admin("overview/get")
  assert.equal(before.progress.on_time + before.progress.late + before.progress.no_room, outstanding)
  assert.ok(before.at_risk.length > 100)
  for (const { id, stop } of before.at_risk) {
    const details = { day: stop.day, spare_minutes: stop.spare_minutes, work: "Software stop" }
    if (stop.booked) {
      await planner("visits/change", { id: stop.booked.id, details: { was: stop.booked.details, now: details } })
    } else {
      await planner("visits/book", { truck_id: id, booking: { first: details } })
    }
  }

  const after = await admin("overview/get")
  assert.deepEqual(after.at_risk, [])
  assert.equal(after.progress.on_time, outstanding)
  assert.deepEqual(after.progress.finish, before.finish_with_stops)
  return before.at_risk.filter(({ stop }) => !stop.booked).length
}

// A backlog that's too long for the visits gives the search for a stop the most lengths to try.
async function listBacklog() {
  for (let n = 0; n < 60; n++) {
    const details = { name: `Backlog ${n}`, minutes: 5 + ((n * 37) % 86), deadline: inDays(5 + 5 * n) }
    await software("updates/add", { details })
  }
}

// Each backlog takes the place of all the updates before it, and half of its own name their model.
// Returns how many of those are left open.
async function tryDrawnBacklogs(toOpen) {
  let seed = 1
  function draw(low, high) {
    seed = (seed * 48_271) % 2_147_483_647
    return low + (seed % (high - low + 1))
  }

  const backlogs = [[40, 90], [100, 20], [100, 60], [200, 10], [200, 30], [200, 90]]
  for (const [count, longest] of backlogs) {
    for (const { id, is_withdrawn } of (await admin("update_report/list")).updates) {
      if (!is_withdrawn) await software("updates/set_withdrawn", { id, is_withdrawn: true })
    }

    const [label, lastDay] = [`${count} updates of up to ${longest} min`, draw(100, 400)]
    for (let n = 0; n < count; n++) {
      const [minutes, deadline] = [draw(1, longest), inDays(draw(-5, lastDay))]
      const models = n % 2 ? [firstModel] : []
      await software("updates/add", { details: { name: `${label} ${n}`, minutes, deadline, models } })
    }

    await checkScreens(label, toOpen)
  }

  const [lastCount] = backlogs.at(-1)
  return lastCount / 2
}

// Returns one of the updates that they all drop.
async function changeEveryModel(dropCount) {
  let agreed_ids
  await timed("200 changes of model", async () => {
    for (const { id, number } of (await admin("truck_list/get")).trucks) {
      const dropped = await planner("truck_report/would_drop", { id, model: secondModel })
      assert.equal(dropped.length, dropCount)
      const details = { was: { number, model: firstModel }, now: { number, model: secondModel } }
      agreed_ids = dropped.map(job => job.update_id)
      await assert.rejects(planner("trucks/change", { id, details, agreed_ids: agreed_ids.slice(1) }), /would drop/)
      await planner("trucks/change", { id, details, agreed_ids })
    }
  })

  assert.equal((await admin("update_report/get", { id: agreed_ids[0] })).dropped_by.length, 200)
  return agreed_ids[0]
}

// ## Importing

// Each truck has `count` visits, whose orders are named after their days before any `delay`.
// A column that's ignored pads each line to `width` bytes.
function schedule({ count, dayOf, delay = 0, work = "Service", width = 0 }) {
  const lines = ["Order,Truck,Day,Minutes,Work,Notes"]
  for (let n = 0; n < 200 * count; n++) {
    const day = dayOf(n % 200, Math.floor(n / 200))
    lines.push(`WO-${4_000_000 + day},HT-${n % 200},${inDays(day + delay)},45,"${work}",`.padEnd(width, "x"))
  }

  return lines.join("\n")
}

const longestWork = "w".repeat(80)
const preview = (text, is_whole_fleet = true) => planner("imports/preview", { given: { text, is_whole_fleet } })

// Returns how many visits it booked, changed and removed. A second preview has to find nothing.
async function importWhole(label, text) {
  const { ready } = await timed(`Previewing ${label}`, () => preview(text))
  const given = { text, is_whole_fleet: true }
  await timed(`Saving ${label}`, () => planner("imports/save", { given, fingerprint: ready.fingerprint }))
  assert.deepEqual((await preview(text)).ready.changes, [])
  return [it => !it.was, it => it.was && it.now, it => !it.now].map(is => ready.changes.filter(is).length)
}

async function giveOrdersTo(weekly) {
  assert.deepEqual(await importWhole("a year of weekly visits", schedule(weekly)), [0, 200 * weekly.count, 0])
}

// This is at both limits, and has a row for each visit that's saved. Its second version, which is
// returned, moves every visit onto the next one's day.
async function importLargest({ visitsSaved }) {
  const [first, second] = [0, 1].map(delay =>
    schedule({ count: 400, dayOf: (_, day) => 2 + day, delay, work: longestWork, width: 123 }))
  assert.deepEqual(await importWhole("80,000 rows", first), [80_000 - visitsSaved, visitsSaved, 0])
  assert.deepEqual(await importWhole("80,000 moves", second), [0, 80_000, 0])
  return second
}

async function previewTooMuch(largest) {
  for (const text of [`${largest}\nx`, largest.padEnd(10_000_001, "x")]) {
    await assert.rejects(preview(text), /up to 80,000/)
  }
}

async function previewWrongLines(largest) {
  const unclosed = "Order,Truck,Day" + '\na","'.repeat(80_000)
  const dittos = largest.replace(/,x*$/gm, ',"').replaceAll(`"${longestWork}"`, "Service")
  for (const text of [largest.replaceAll("HT-", "XT-"), unclosed, dittos]) {
    const { wrong } = await timed("80,000 wrong lines", () => preview(text))
    assert.equal(wrong.length, 80_000)
  }
}

// `imported` has been saved, so each of its orders has a visit to warn of.
async function previewAsDoneEarly(imported) {
  const text = imported.replace(/\d{4}-\d\d-\d\d/g, inDays(-1))
  const { ready } = await timed("80,000 past rows", () => preview(text))
  assert.equal(ready.dated_in_past.length, 80_000)
}

async function previewHugeLines() {
  // Each piece of a cell that runs over a line break is looked for among the fleet's numbers.
  const inPieces = n => `\nX${n},HT-${n},${inDays(600)},"${"é,".repeat(330_000)}\n"`
  const pieces = `Order,Truck,Day,Notes${[...Array(10).keys()].map(inPieces).join("")}`
  const pieced = await timed("3,300,000 pieces", () => preview(pieces, false))
  assert.equal(pieced.ready.changes.length, 10)

  const wide = `Order,Truck,Day${",x".repeat(500_000)}`
  const named = await timed("500,000 ignored columns", () => preview(wide))
  assert.equal(named.ready.ignored_columns.length, 500_000)
}

// The visits that are saved all have orders. Each truck's first moves to after the last of them.
async function removeAllButOneEach({ visitsSaved }) {
  const lone = schedule({ count: 1, dayOf: () => 2, delay: 500 })
  assert.deepEqual(await importWhole("79,800 removals", lone), [0, 200, visitsSaved - 200])
}

// ## Moving later visits

// Nothing limits a truck's visits. This adds a truck that has one every day, so that each moves
// onto another's day.
async function moveManyLaterVisits() {
  const busy = await planner("trucks/add", { details: { number: "HT-200", model: secondModel } })
  for (let run = 0; run < 1000; run++) {
    const first = { day: inDays(2 + 52 * run), spare_minutes: 45, work: longestWork }
    await planner("visits/book", { truck_id: busy, booking: { first, repeat: { days_apart: 1, times: 52 } } })
  }

  let report = await planner("truck_report/get", { id: busy })
  for (const firstDay of [3, 2]) {
    const [{ id, details: was }] = report.workload.visits
    const move = { id, details: { was, now: { ...was, day: inDays(firstDay) } }, moves_later: true }
    await timed("Moving 52,000 visits", () => planner("visits/change", move))
    const expected = report.workload.visits.map((it, n) => ({ ...it, details: { ...was, day: inDays(firstDay + n) } }))
    report = await planner("truck_report/get", { id: busy })
    assert.deepEqual(report.workload.visits, expected)
    assert.match(report.history[0].text, /\(51,?999 later visits moved too\)$/)
  }
}

await main()
process.exit(0)
