#!/bin/sh
# Ranks and marks a repair of 998 workarounds, each with a different interval, on the built server.
DATA=$(mktemp -d) || exit
PORT=$(node -e 'const s = net.createServer().listen(0, "127.0.0.1", () => { console.log(`${s.address().port}`); s.close() })')
export DATA PORT ADMIN_EMAIL=admin@example.com ADMIN_PASSWORD=a-long-password
timeout 60 "$PROGRAM" >/dev/null 2>&1 &
server=$!
trap 'kill $server; wait $server; rm -rf "$DATA"' EXIT

node --input-type=module <<'END'
import assert from "node:assert/strict"

const origin = `http://127.0.0.1:${process.env.PORT}`
let cookie = ""

async function call(path, input = {}, status = 200) {
  const headers = { origin, cookie, "content-type": "application/json", "idempotency-key": crypto.randomUUID() }
  const reply = await fetch(`${origin}/_calls/${path}`, { method: "POST", headers, body: JSON.stringify(input) })
  assert.equal(reply.status, status, path)
  cookie = reply.headers.get("set-cookie")?.split(";")[0] ?? cookie
  return reply.json()
}

for (let tries = 0; tries < 300; tries++) {
  if (await fetch(`${origin}/healthz`).then(reply => reply.ok, () => false)) break
  await new Promise(resume => setTimeout(resume, 100))
}

await call("account/sign_in", { email: process.env.ADMIN_EMAIL, password: process.env.ADMIN_PASSWORD })
const work_order = "W".repeat(80), words = "w".repeat(300)
for (let every = 2; every <= 999; every++) {
  const timing = { every, unit: "minutes", minutes: 1 }
  await call("workarounds/record", { details: { tag: `LT-${every}`, defect: words, task: words, work_order, timing } })
}

// This is a week's seconds times 1/2 + 1/3 + … + 1/999, rounded down.
const seconds = 3921807
const { waiting } = await call("repairs/ranked")
assert.deepEqual(waiting.map(row => [row.workarounds.length, row.seconds_a_week]), [[998, seconds]])

const { repair, lineup } = await call("work_orders/one", { work_order })
const ticked = repair.workarounds.map(member => member.id)
const refusal = await call("work_orders/finish", { work_order, seen: lineup, ticked, note: "", minutes_ago: 720 }, 400)
assert.match(refusal.message, /^LT-2 can't have ended/)
const too_old = await call("work_orders/finish", { work_order, seen: lineup, ticked, note: "", minutes_ago: 720, pressed_at: "0001-01-01T00:00:00Z" }, 400)
assert.match(too_old.message, /more than 12 hours ago/)

// A press that's said to be after its arrival counts from the arrival.
await call("work_orders/finish", { work_order, seen: lineup, ticked, note: "n".repeat(500), pressed_at: "9999-12-31T23:59:59Z" })
const after = await call("repairs/ranked")
assert.deepEqual([after.waiting, after.repaired_count, after.seconds_freed], [[], 1, seconds])
END
