#!/usr/bin/env node
// Measures the sound that the built site makes in Chromium, and watches its lock on the screen.
// The practice night opens with a wake-up that's due, so the chime rings as soon as it's on.
import { serve_site, with_page, with_profile, with_server } from "./chromium.mjs"

// Runs in the page. It listens in on whatever goes to the speaker, and keeps each wake lock.
function listen_in() {
  const request = navigator.wakeLock.request.bind(navigator.wakeLock)
  navigator.wakeLock.request = async (...inputs) => window.lock = await request(...inputs)

  const connect = AudioNode.prototype.connect
  AudioNode.prototype.connect = function (target, ...inputs) {
    if (target instanceof AudioDestinationNode) {
      connect.call(this, window.meter ??= this.context.createAnalyser())
    }
    return connect.call(this, target, ...inputs)
  }
}

function is_sounding() {
  const samples = new Float32Array(meter.fftSize)
  meter.getFloatTimeDomainData(samples)
  return meter.context.state === "running" && samples.some(it => it > 0.001)
}

async function ring(page) {
  await page.see(".ringing", "June Ambrose")
  await page.run(listen_in)

  console.log("Turning the chime on makes a sound, and keeps the screen on.")
  await page.click("Chime is off")
  await page.until("hear the chime", is_sounding)
  await page.until("find the screen kept on", () => !lock.released)

  console.log("It rings again after its sound has been suspended, as a phone call can do.")
  await page.run(() => meter.context.suspend())
  await page.until("hear the chime again", is_sounding)

  console.log("Turning it off lets the screen sleep.")
  await page.click("Chime is on")
  await page.until("find the screen let go", () => lock.released)
}

await with_profile(profile => with_server(serve_site, () => with_page(profile, "", ring)))
