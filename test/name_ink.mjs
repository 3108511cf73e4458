#!/usr/bin/env node
// Looks at the screen's pixels, to see where a reef's name puts its ink.
import assert from "node:assert/strict"
import { eventually, withTab } from "./lib/chromium.mjs"
import { drawSteps } from "./lib/drawer.mjs"

const tall = "a" + "\u0301".repeat(300)

// Its marks pile upward from each line, run far to the right, and pile downward.
const unruly = ("W" + "\u0301".repeat(20)).repeat(26) + "\u0915" + "\u0903".repeat(300) + " a" + "\u0323".repeat(300)
const ordinary = "Đảo Yến 🐢 ẾỔÅ jỵ"

// It waits until nothing is still fading in.
function screenshot(tab, clip) {
  const take = async () => (await tab.send("Page.captureScreenshot", { clip })).data
  return eventually(async () => {
    const picture = await take()
    assert.ok(picture === await take(), "the page never stood still")
    return picture
  })
}

async function pictureOfTitle(tab) {
  const box = await tab.run(() => document.querySelector("h1").getBoundingClientRect().toJSON())
  return screenshot(tab, { ...box, scale: 1 })
}

// Finds each element that shows the name. It gives the room that their lines take up, at 1.6
// times their letters' size, and the room that all other text does.
function findText(name) {
  document.activeElement.blur()
  const nodes = [...(document.querySelector("dialog") ?? document).querySelectorAll(":not(.sr-only *)")]
    .flatMap(it => [...it.childNodes]).filter(node => node instanceof Text)
  window.holders = nodes.filter(node => node.data.includes(name)).map(node => node.parentElement)
  window.holders.at(-1).scrollIntoView({ block: "center" })

  const grown = (box, x, y) => ({ left: box.left - x, right: box.right + x, top: box.top - y, bottom: box.bottom + y })
  const own = window.holders.map(holder => {
    const size = parseFloat(getComputedStyle(holder).fontSize)
    const line = holder.getClientRects()[0]
    return grown(holder.getBoundingClientRect(), size / 4, Math.max(0, 1.6 * size - line.height) / 2 + 2)
  })

  const others = nodes.filter(node => !node.data.includes(name)).flatMap(node => {
    const range = new Range()
    range.selectNode(node)
    return [...range.getClientRects()].map(box => grown(box, -1, -1))
  })

  return { own, others }
}

// The pixels that differ between two screenshots.
async function differences(...pictures) {
  const [first, second] = await Promise.all(pictures.map(async picture => {
    const bitmap = await createImageBitmap(new Blob([Uint8Array.from(atob(picture), it => it.charCodeAt(0))]))
    const pen = new OffscreenCanvas(bitmap.width, bitmap.height).getContext("2d")
    pen.drawImage(bitmap, 0, 0)
    return pen.getImageData(0, 0, bitmap.width, bitmap.height)
  }))

  const found = []
  for (let pixel = 0; pixel < first.width * first.height; pixel++) {
    if ([0, 1, 2].some(color => Math.abs(first.data[4 * pixel + color] - second.data[4 * pixel + color]) > 16)) {
      found.push([pixel % first.width + 0.5, Math.floor(pixel / first.width) + 0.5])
    }
  }

  return found
}

// What changes on the screen when the name's elements, and perhaps their parents, get a style.
async function changesWith(tab, style, withParents) {
  const restyle = style => tab.run((style, withParents) => {
    for (const holder of window.holders) {
      for (const element of withParents ? [holder, holder.parentElement] : [holder]) element.style.cssText = style
    }
  }, style, withParents)

  const before = await screenshot(tab)
  await restyle(style)
  const after = await screenshot(tab)
  await restyle("")
  return tab.run(differences, before, after)
}

async function faultsOf(tab, name) {
  const { own, others } = await tab.run(findText, name)
  const ink = await changesWith(tab, "visibility: hidden", false)
  const isIn = boxes => ([x, y]) => boxes.some(it => it.left <= x && x <= it.right && it.top <= y && y <= it.bottom)
  const isTooWide = await tab.run(() => [document.documentElement, ...document.querySelectorAll("dialog")]
    .some(it => it.scrollWidth > it.clientWidth))
  return [
    ink.length === 0 && "isn't shown",
    !ink.every(isIn(own)) && "paints outside its lines",
    ink.some(isIn(others)) && "covers other text",
    isTooWide && "widens the page",
    name === ordinary && (await changesWith(tab, "overflow: visible", true)).length > 0 && "is cut",
  ].filter(Boolean)
}

// Goes to each place where a name is shown.
async function tour(tab, name, look) {
  await tab.run(() => localStorage.clear())
  await tab.visit("/?reef=1&draft=drawing")
  await drawSteps(tab, name)
  await tab.fill("Name", " ")
  await look("a refusal")
  for (const [place, ...labels] of [
    ["a trial", "Try it"],
    ["Share", "Medium swell from the west", "Share"],
    ["a drawn reef", "Open it"],
    ["Reefs", "Reefs"],
    ["the note on Copy in", "Draw a reef"],
  ]) {
    for (const label of labels) await tab.press(label)
    await look(place)
  }
}

await withTab(async tab => {
  const faults = []
  await tab.resize(390, 800)
  await tab.visit("/?reef=1")
  const title = await pictureOfTitle(tab)
  await tour(tab, tall, async place => {
    for (const fault of await faultsOf(tab, tall)) faults.push(`in ${place}, the tall name ${fault}`)
    if (place !== "a drawn reef") return
    await tab.visit(await tab.run(() => location.href))
    assert.deepEqual(await tab.texts("h2"), [`Drawn reef ${tall}`])
    assert.equal((await tab.texts(".tally dd"))[1], "0 par 1")
    if (await pictureOfTitle(tab) !== title) faults.push("the name has painted over the page's title")
  })

  for (const [width, height] of [[390, 800], [667, 375], [1280, 800]]) {
    await tab.resize(width, height)
    for (const [kind, name] of Object.entries({ unruly, ordinary })) {
      await tour(tab, name, async place => {
        for (const fault of await faultsOf(tab, name)) faults.push(`at ${width}, in ${place}, the ${kind} name ${fault}`)
      })
    }
  }

  assert.ok(faults.length === 0, faults.join("\n"))
})
