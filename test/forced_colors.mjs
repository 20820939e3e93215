#!/usr/bin/env node
// Reads the grid and the timelines back from a picture of the page in high contrast.
import { checkSite } from "./support/chromium.mjs"

// Runs in the page. For each selector, it gives how each match looks in the picture: "solid",
// "hatched", "outlined", "a line" or "blank". Ink is what has a contrast of 3 with the page.
async function looksOf(picture, selectors) {
  const bytes = Uint8Array.from(atob(picture), letter => letter.charCodeAt(0))
  const bitmap = await createImageBitmap(new Blob([bytes]))
  const pen = new OffscreenCanvas(bitmap.width, bitmap.height).getContext("2d")
  pen.drawImage(bitmap, 0, 0)
  const { data } = pen.getImageData(0, 0, bitmap.width, bitmap.height)

  const color = (x, y, part) => (data[(y * bitmap.width + x) * 4 + part] / 255) ** 2.2
  const light = (x, y) =>
    0.05 + 0.2126 * color(x, y, 0) + 0.7152 * color(x, y, 1) + 0.0722 * color(x, y, 2)
  const isInk = (x, y) => Math.max(light(x, y) / light(0, 0), light(0, 0) / light(x, y)) >= 3
  const range = (from, to) => Array.from({ length: to - from }, (_, at) => from + at)

  function look(element) {
    const box = element.getBoundingClientRect()

    // The bar to groundbreaking lies over the start of the one to final approval.
    const cover = element.matches(".to-approval") && element.previousElementSibling
    const start = cover ? cover.getBoundingClientRect().right : box.left
    const [left, top, right] = [start, box.top, box.right].map(Math.round)
    if (!cover && box.width <= 2) return isInk(left, top + 1) ? "a line" : "blank"
    if (right - left < 10) return []

    // The fourth row of pixels is inside any outline, and above any words.
    const across = range(left + 3, right - 3)
    const inked = y => across.filter(x => isInk(x, y)).length / across.length
    const [edge, inside] = [inked(top), inked(top + 3)]
    return inside > 0.9 ? "solid" : inside > 0.25 ? "hatched" : edge > 0.9 ? "outlined" : "blank"
  }

  return selectors.map(selector => [...document.querySelectorAll(selector)].flatMap(look))
}

async function read(tab, selectors) {
  const { data } = await tab.send("Page.captureScreenshot")
  return tab.run(looksOf, data, selectors)
}

async function faultsInCanneryRow(tab) {
  const [zoning, lanes, reviews] =
    await read(tab, [".rounds tbody tr:first-child .cell", ".to-ground", ".review .first-pass"])
  const [unmarked, picked, tipping] = zoning
  const countShown = looks => looks.filter(look => look !== "blank").length
  return [
    unmarked === "blank" && new Set([unmarked, picked, tipping]).size === 3
      ? [] : `Zoning's rounds 0, 1 and 2 are ${unmarked}, ${picked} and ${tipping}`,
    countShown(lanes) === 4 ? [] : `${countShown(lanes)} of 4 routes have a bar`,
    countShown(reviews) === 27 ? [] : `${countShown(reviews)} of 27 reviews have a bar`,
  ].flat()
}

// Each key's entries: the name, the sample in the key, and all that it stands for on the page.
const keys = [
  [
    ["Picked", ".marks .is-now", "label.cell.is-now"],
    ["Winner changes", ".marks .is-tip", "label.cell.is-tip"],
  ],
  [
    ["To groundbreaking", ".legend :first-child > .swatch:not(.first-pass)", ".to-ground"],
    ["To final approval", ".swatch.pale:not(.first-pass)", ".to-approval"],
    ["Deadline", ".swatch.line", ".deadline-line"],
  ],
  [
    ["First review", ".swatch.first-pass:not(.pale)", ".is-critical .first-pass"],
    ["Correction round", ".swatch.correction", ".review .correction"],
    ["Off the longest chain", ".swatch.first-pass.pale", ".review:not(.is-critical) .first-pass"],
    ["Groundbreaking", ".legend .ground-line", ".review .ground-line"],
  ],
]

async function faultsInKey(tab, key) {
  const samples = await read(tab, key.map(entry => entry[1]))
  const marks = await read(tab, key.map(entry => entry[2]))
  return key.flatMap(([name], at) => {
    const [sample] = samples[at]
    if (marks[at].length === 0) return `nothing on the page is "${name}"`
    if (sample === "blank") return `"${name}" doesn't show in its key`
    if (samples.filter(([other]) => other === sample).length > 1) {
      return `"${name}" looks like another entry in its key`
    }

    return marks[at]
      .filter(look => look !== sample)
      .map(look => `"${name}" is ${sample} in its key, but ${look} on the page`)
  })
}

async function faultsInUnmarkedCells(tab) {
  const [cells] = await read(tab, ["label.cell:not(.is-now, .is-tip)"])
  return cells.filter(look => look !== "blank").map(look => `an unmarked cell is ${look}`)
}

await checkSite(async tab => {
  const faults = []
  for (const scheme of ["light", "dark"]) {
    const features = { "forced-colors": "active", "prefers-color-scheme": scheme }
    await tab.emulate({ width: 1900, features })
    await tab.click("Cannery Row Apartments")
    const found = await faultsInCanneryRow(tab)
    for (const project of ["Cannery Row Apartments", "Tidewater Labs", "Customs House Hotel"]) {
      await tab.click(project)
      for (const key of keys) found.push(...await faultsInKey(tab, key))
      found.push(...await faultsInUnmarkedCells(tab))
    }

    faults.push(...found.map(fault => `In ${scheme}, ${fault}`))
  }

  return faults
})
