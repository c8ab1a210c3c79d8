// Times calls to the server.
import assert from "node:assert/strict"
import { admin } from "./server.mjs"

export async function timed(label, call) {
  const start = performance.now()
  const result = await call()
  console.log(`${label} took ${Math.round(performance.now() - start)} ms`)
  return result
}

// No screen's query may take much longer than the list of trucks, which plans each truck once and
// so is a measure of the machine's speed. `truck` and `update` are the ids of the ones to open.
export async function checkScreens(label, { truck, update }) {
  const queries = {
    "overview/get": {},
    "calendar/get": { week: 0 },
    "worklist/get": {},
    "truck_list/get": {},
    "truck_report/get": { id: truck },
    "update_report/list": {},
    "update_report/get": { id: update },
  }

  const once = await timeWithin(3000, label, "truck_list/get", {})
  const times = {}
  for (const [name, args] of Object.entries(queries)) times[name] = await timeWithin(15 * once + 200, label, name, args)
  console.log(`${label}, in ms: ${JSON.stringify(times)}`)
}

// A query that's over its limit is tried again, since the machine may have been busy.
async function timeWithin(limit, label, name, args) {
  for (let tries = 1; ; tries++) {
    const start = performance.now()
    await admin(name, args)
    const taken = Math.round(performance.now() - start)
    if (taken < limit) return taken
    assert.ok(tries < 3, `${label}: ${name} took ${taken} ms, and may take ${limit}`)
  }
}
