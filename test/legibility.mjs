#!/usr/bin/env node
// Checks that every word on paper, and every amount in a field, is whole and clear of the others.
import { checkSite } from "./support/chromium.mjs"

// A4 with an inch of margin, A4 and Letter with the browser's margins, and Letter with none.
const paperWidths = [602, 718, 739, 816]
const screenWidths = [360, 560, 900, 1280, 1366, 1900]

// Runs in the page.
function cutAmounts() {
  return [...document.querySelectorAll("input[inputmode=numeric]")].flatMap(field => {
    const box = field.getBoundingClientRect()
    const room = field.closest(".route, .panel").getBoundingClientRect()
    const isWhole = field.scrollWidth <= field.clientWidth && box.right <= room.right
    return isWhole ? [] : `${field.ariaLabel ?? field.id} is cut off`
  })
}

// Runs in the page, and looks at each word and field that shows.
function unreadableWords() {
  const shows = element => element.checkVisibility({ visibilityProperty: true })
    && !element.closest(".sr-only, [role=status]")
  const faults = [], pieces = []

  const texts = document.createTreeWalker(document.body, NodeFilter.SHOW_TEXT)
  for (let node; node = texts.nextNode();) {
    if (!shows(node.parentElement)) continue
    for (const { 0: text, index } of node.data.matchAll(/\S+/g)) {
      const range = new Range()
      range.setStart(node, index)
      range.setEnd(node, index + text.length)
      const boxes = [...range.getClientRects()]
      if (boxes.length > 1 && /\d/.test(text)) faults.push(`"${text}" is split between lines`)
      pieces.push(...boxes.map(box => ({ text, box, holder: node.parentElement })))
    }
  }

  for (const field of document.querySelectorAll("input:not([type=radio]), select")) {
    if (!shows(field)) continue
    if (field.scrollWidth > field.clientWidth) faults.push(`"${field.value}" is cut off`)
    pieces.push({ text: field.value, box: field.getBoundingClientRect(), holder: field })
  }

  for (const [at, { text, box, holder }] of pieces.entries()) {
    for (let outer = holder; outer; outer = outer.parentElement) {
      const isLimit = outer.matches("html, .panel, .route, .lane, td")
        || getComputedStyle(outer).overflowX !== "visible"
      const room = outer.getBoundingClientRect()
      if (isLimit && (box.left < room.left - 1 || box.right > room.right + 1)) {
        faults.push(`"${text}" is cut off, or runs out of its place`)
      }
    }

    // A word's box has some room above and below its letters.
    for (const other of pieces.slice(0, at)) {
      const across = Math.min(box.right, other.box.right) - Math.max(box.left, other.box.left)
      const down = Math.min(box.bottom, other.box.bottom) - Math.max(box.top, other.box.top)
      if (across > 1 && down > 3) faults.push(`"${text}" overlaps "${other.text}"`)
    }
  }

  return faults
}

// Enters the text in every field that matches.
function enter(tab, selector, text) {
  return tab.run((selector, text) => {
    for (const field of document.querySelectorAll(selector)) {
      field.value = text
      field.dispatchEvent(new Event("input", { bubbles: true }))
      field.dispatchEvent(new Event("change", { bubbles: true }))
    }
  }, selector, text)
}

async function faultsAt(tab, media, widths, find) {
  const faults = []
  for (const width of widths) {
    await tab.emulate({ width, media })
    faults.push(...(await tab.run(find)).map(fault => `In ${media} at ${width}, ${fault}`))
  }

  await tab.emulate({ width: 1280 })
  return faults
}

// Starts from a sample's four routes, and ends with one.
async function faultsWithOneToSixRoutes(tab) {
  for (const letter of "AB") {
    await tab.click(`More for route ${letter}`)
    await tab.click("Duplicate this route")
  }

  const faults = await faultsAt(tab, "screen", screenWidths, cutAmounts)
  for (const letter of "FEDCB") {
    faults.push(...await faultsAt(tab, "print", paperWidths, unreadableWords))
    await tab.click(`More for route ${letter}`)
    await tab.click("Remove this route")
  }

  return faults.concat(await faultsAt(tab, "print", paperWidths, unreadableWords))
}

// The largest amounts, with names that have to wrap, or that have nowhere to.
async function stretch(tab, name) {
  await tab.click("Life safety, route A")
  await tab.click("Zoning, route B")
  await enter(tab, ".route input[aria-label^=Days]", "999")
  await enter(tab, ".route input[inputmode=numeric]:not([aria-label^=Days])", "999999999")
  await enter(tab, "#day-worth", "1000000")
  await enter(tab, "[type=range]", "10")
  await enter(tab, "[aria-label='Project name'], input[aria-label^='Name of']", name)
  await enter(tab, ".stress select", "6")

  // This one waits on a review that now has the long name.
  await tab.click("Foundation, route B")
  await tab.click("Zoning, 6 rounds")
}

await checkSite(async tab => {
  const faults = await faultsWithOneToSixRoutes(tab)
  for (const [project, name] of [
    ["Customs House Hotel", "Foundation permit now, with the frame and the tenant work ".repeat(2)],
    ["Ferry Street Market", "W".repeat(80)],
  ]) {
    await tab.click(project)
    await stretch(tab, name)
    faults.push(...await faultsWithOneToSixRoutes(tab))
  }

  return faults
})
