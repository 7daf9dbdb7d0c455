#!/usr/bin/env node
// Takes the built site through a report and a change of rules with 999 teams, all of them flagged.
import assert from "node:assert/strict"
import { serve_site, with_page, with_profile, with_server } from "./chromium.mjs"

const arrived_at = Math.floor(Date.now() / 60_000) - 500
const team = bib => ({
  bib,
  musher: `Musher ${bib}`,
  taken_earlier: { long: false, short: false },
  radioed: { left_at: arrived_at - 140 },
  stops: [{
    arrived_at,
    dogs_in: 14,
    dropped: [{ name: "Moose", reason: "" }],
    departure: { at: arrived_at + 470, dogs: 13 },
    declared: "short",
    has_scratched: false,
  }],
})
const backup = JSON.stringify({
  place: { name: "Takotna", previous: "McGrath", miles: 18, usual_speed: 8 },
  rules: { long_hours: 24, short_hours: 8, start_gap: 2, last_bib: 999 },
  teams: Array.from({ length: 999 }, (_, i) => [i + 1, team(i + 1)]),
})

const count = (page, selector) => page.run(it => document.querySelectorAll(it).length, selector)

async function timed(page, label, selector, text) {
  const start = Date.now()
  await page.click(label)
  await page.see(selector, text)
  console.log(`${label}: ${Date.now() - start} ms`)
}

async function open_backup(page) {
  await page.until("open the backup", text => {
    const field = document.querySelector("input[type=file]"), chosen = new DataTransfer()
    chosen.items.add(new File([text], "backup.json", { type: "application/json" }))
    field.files = chosen.files
    return field.dispatchEvent(new Event("change", { bubbles: true }))
  }, backup)
  await page.see(".place", "Takotna")
}

async function clear_every_flag_during_a_report(page) {
  await open_backup(page)
  await timed(page, "Radio", ".script", "Bib 999")
  await timed(page, "Start reading", "button", "I've read this out")
  await page.click("Setup")
  await page.click("Change the rules")
  await page.type("Short rest, in hours", "7")
  await timed(page, "Save changes", "li", "7-hour rest")
  await timed(page, "Log", ".cleared", "10 min early")
  assert.equal(await count(page, ".cleared"), 999)
  await timed(page, "Radio", ".radio", "More news is waiting")
  await timed(page, "I've read this out", ".script", "Disregard")
  assert.equal(await count(page, ".script p"), 999 + 3)
}

await with_profile(profile => with_server(serve_site, () =>
  with_page(profile, "?screen=setup", clear_every_flag_during_a_report)))
