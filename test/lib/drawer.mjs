// Draws the reef that's called Steps in the page's tests. W2 or W1 W1 wins it.
export async function drawSteps(tab, name) {
  await tab.fill("Name", name)
  await tab.fill("Goal", "2")
  const presses = [
    "Floor 2", "C3", "C4", "D3", "D4", "Floor 1", "E3", "E4", "Add rubble", "C3", "C4", "Add coral", "F4",
  ]
  for (const label of presses) await tab.press(label)
}
