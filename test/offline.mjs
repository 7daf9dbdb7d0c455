#!/usr/bin/env node
// Opens the built site in Chromium, takes its server away, and checks that a night's work goes on.
// A page test can't do this, because it has no service worker.
import { serve_site, with_page, with_profile, with_server } from "./chromium.mjs"

async function load_once(page) {
  await page.see(".place", "McGrath")
  await page.until("find the site saved", async () =>
    (await navigator.serviceWorker.getRegistration()).active.state === "activated")
}

async function start_a_log(page) {
  await page.click("Start a real log")
  await page.type("This checkpoint", "Takotna")
  await page.type("Previous checkpoint", "McGrath")
  await page.type("Miles between them", "18")
  await page.type("Teams", "1 Ada\n11 Bea")
  await page.click("Start the log")
  await page.see(".place", "Takotna")

  await page.click("Check in a team")
  await page.until("pick Ada", () => (document.querySelector("[role=option]").click(), true))
  await page.type("Dogs in", "14")
  await page.click("24-hour rest")
  await page.click("Record arrival")
  await page.see(".team", "24-hour rest + 20 min start adjustment")

  await page.until("find the styles", () =>
    getComputedStyle(document.querySelector(".board")).display === "grid")
  await page.until("load the icon", async () => (await fetch("icon.svg")).ok)
}

// None of these screens was opened while there was a connection.
async function read_every_screen(page) {
  await page.see(".figure", "14 arrived")
  await page.click("Radio")
  await page.see(".script", "Bib 1, Ada. In at")
  await page.click("Log")
  await page.see("tbody tr", "24 h + 20 min")
  await page.click("Setup")
  await page.see("tbody tr", "Bea")
}

await with_profile(async profile => {
  await with_server(serve_site, () => with_page(profile, "", load_once))

  console.log("With no connection, it opens and keeps a log.")
  await with_page(profile, "", start_a_log)

  console.log("After a restart, it opens on another screen and still has that log.")
  await with_page(profile, "?screen=dogs", read_every_screen)

  console.log("It opens on a connection that never answers.")
  await with_server(() => {}, () => with_page(profile, "", page => page.see(".team", "Ada")))
})
