#!/usr/bin/env node
// Takes the built site through a report and a change of rules with 999 teams, all of them flagged.
// Their sheet is then pasted in at the next checkpoint. Last, 999 teams are held for penalties, and
// one's wake-up is moved.
import assert from "node:assert/strict"
import { serve_site, with_page, with_profile, with_server } from "./chromium.mjs"

const arrived_at = Math.floor(Date.now() / 60_000) - 500
const team = bib => ({
  bib,
  musher: `Musher ${bib}`,
  taken_earlier: { long: false, short: false },
  radioed: { left_at: arrived_at - 140 },
  stops: [{
    arrived_at,
    dogs_in: 14,
    dropped: [{ name: "Moose", reason: "" }],
    departure: { at: arrived_at + 470, dogs: 13 },
    declared: "short",
    has_scratched: false,
  }],
})
const backup = (name, previous, team) => JSON.stringify({
  place: { name, previous, miles: 18, usual_speed: 8 },
  rules: { long_hours: 24, short_hours: 8, start_gap: 2, last_bib: 999 },
  teams: Array.from({ length: 999 }, (_, i) => [i + 1, team(i + 1)]),
})

const count = (page, selector) => page.run(it => document.querySelectorAll(it).length, selector)

async function timed(page, label, selector, text) {
  const start = Date.now()
  await page.click(label)
  await page.see(selector, text)
  console.log(`${label}: ${Date.now() - start} ms`)
}

async function open_backup(page, name, previous, team) {
  await page.until("open the backup", text => {
    const field = document.querySelector("input[type=file]"), chosen = new DataTransfer()
    chosen.items.add(new File([text], "backup.json", { type: "application/json" }))
    field.files = chosen.files
    return field.dispatchEvent(new Event("change", { bubbles: true }))
  }, backup(name, previous, team))
  await page.see(".place", name)
}

async function clear_every_flag_during_a_report(page) {
  await open_backup(page, "Takotna", "McGrath", team)
  await timed(page, "Radio", ".script", "Bib 999")
  await timed(page, "Start reading", "button", "I've read this out")
  await page.click("Setup")
  await page.click("Change the rules")
  await page.type("Short rest, in hours", "7")
  await timed(page, "Save changes", "li", "7-hour rest")
  await timed(page, "Log", ".cleared", "10 min early")
  assert.equal(await count(page, ".cleared"), 999)
  await timed(page, "Radio", ".radio", "More news is waiting")
  await timed(page, "I've read this out", ".script", "Disregard")
  assert.equal(await count(page, ".script p"), 999 + 3)
}

async function sheet_from(page) {
  await timed(page, "For the next checkpoint", ".sheet", "999 out")
  return page.run(() => document.querySelector(".sheet").innerText)
}

async function preview(page, sheet, summary) {
  await page.click("Paste a sheet")
  const start = Date.now()
  await page.until("paste the sheet", text => {
    const field = document.querySelector("textarea")
    field.value = text
    return field.dispatchEvent(new Event("input", { bubbles: true }))
  }, sheet)
  await page.see(".preview", summary)
  console.log(`${summary} ${Date.now() - start} ms`)
}

// The odd bibs are in already, so the sheet has come late for them, and each gets two warnings.
async function paste_at_the_next_checkpoint(page, sheet) {
  const stops = bib => bib % 2 ? team(bib).stops : []
  const expected = bib => ({ ...team(bib), radioed: undefined, stops: stops(bib) })
  await open_backup(page, "Ophir", "Takotna", expected)
  await page.click("Board")
  await preview(page, sheet, "999 teams will change.")
  assert.equal(await count(page, ".effect .warning"), 2 * 500)
  await timed(page, "Save the sheet", ".incoming", "Musher 998")
  assert.equal(await count(page, ".incoming"), 499)
  await preview(page, sheet, "Nothing is new.")
}

async function hold_every_team_for_a_penalty(page) {
  const held = bib => ({
    ...team(bib),
    stops: [{ ...team(bib).stops[0], departure: undefined, penalty: 1440 }],
  })
  await open_backup(page, "Takotna", "McGrath", held)
  await timed(page, "Board", ".summary", "0 free to go, 999 resting")
  await page.click("Change bib 999's stop")
  await page.type("Penalty, in minutes", "1439")
  await timed(page, "Save changes", ".summary", "Next off rest: bib 999")
  await page.click("Wake-up for bib 999")
  await timed(page, "Set wake-up", ".sleeper", "1 h before they may leave")
  await page.click("Wake-up for bib 999")
  await page.type("Wake at", "0415")
  await timed(page, "Set wake-up", ".sleeper .time", "04:15")
  await timed(page, "Radio", ".script", "plus a penalty of 23 h 59 min")
  await timed(page, "Log", "tbody", "24 h penalty")
}

const on_a_new_device = steps => with_profile(profile => with_page(profile, "?screen=setup", steps))

await with_server(serve_site, async () => {
  let sheet
  await on_a_new_device(async page => {
    await clear_every_flag_during_a_report(page)
    sheet = await sheet_from(page)
  })
  await on_a_new_device(page => paste_at_the_next_checkpoint(page, sheet))
  await on_a_new_device(hold_every_team_for_a_penalty)
})
