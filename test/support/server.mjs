// Starts the built server on an empty mine, and signs in one person for each job.
import assert from "node:assert/strict"
import { spawn } from "node:child_process"
import { setTimeout as sleep } from "node:timers/promises"

const password = "a-password"
const settings = { SMTP: "log", ADMIN_EMAIL: "admin@example.com", ADMIN_PASSWORD: password }
const server = spawn(process.env.PROGRAM, { env: { ...process.env, ...settings }, timeout: 240_000 })
process.on("exit", () => server.kill())

let log = ""
for (const stream of [server.stdout, server.stderr]) stream.on("data", chunk => (log += chunk))

async function waitForLog(pattern) {
  for (let tries = 0; tries < 600 && !pattern.test(log); tries++) await sleep(100)
  return log.match(pattern) ?? assert.fail(`the server never printed ${pattern}`)
}

async function post(name, args, cookie = "") {
  const headers = { "content-type": "application/json", cookie }
  const body = JSON.stringify(args)
  const reply = await fetch(`${process.env.URL}/_calls/${name}`, { method: "POST", headers, body })
  if (!reply.ok) assert.fail(`${name} got ${reply.status}: ${await reply.text()}`)
  return reply
}

// Returns a function that makes calls as this person.
async function signIn(email) {
  const reply = await post("account/sign_in", { email, password })
  const cookie = reply.headers.getSetCookie().map(line => line.split(";")[0]).join("; ")
  return async (name, args = {}) => (await post(name, args, cookie)).json()
}

async function invite(admin, role) {
  const email = `${role}@example.com`
  log = ""
  await admin("people/invite", { name: role, email, role })
  const [, code] = await waitForLog(/\/reset#([\w-]+)/)
  await post("reset/set_password", { code, password })
  return signIn(email)
}

await waitForLog(/^ready/m)
export const admin = await signIn("admin@example.com")
export const planner = await invite(admin, "planner")
export const software = await invite(admin, "software")

const { today } = await admin("overview/get")
export const inDays = days => new Date(Date.parse(today) + days * 86_400_000).toISOString().slice(0, 10)
