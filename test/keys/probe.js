// Presses keys with Alt, Ctrl and Meta on every control, for ../keys.py. The browser does nothing
// about a press that a script makes, so any change is the page's own doing.
const keys = [
  "ArrowLeft", "ArrowRight", "ArrowUp", "ArrowDown", "PageUp", "PageDown", "Home", "End",
  "Enter", " ", "Escape", "Tab", "Backspace", ..."abcdefghijklmnopqrstuvwxyz0123456789",
];
const hasStory = location.search.includes("day=");

// This lets the page draw. A timer would take 4 ms for each of thousands of presses.
const pause = () => scheduler.postTask(() => {}, { priority: "background" });

// Stet's tooltip closes at any key, even Shift by itself, so its text is left out.
function shown() {
  const tip = document.querySelector("[role=tooltip]")?.textContent ?? "";
  return document.body.textContent.replace(tip, "");
}

function isHeldBack(control, key, modifier) {
  const press = { key, ...modifier, bubbles: true, cancelable: true };
  return !control.dispatchEvent(new KeyboardEvent("keydown", press));
}

async function findFaults() {
  while (!document.querySelector(hasStory ? "dialog[open]" : ".years")) await pause();
  const scope = document.querySelector(hasStory ? "dialog[open]" : "body");
  const faults = [];
  for (const control of scope.querySelectorAll("a, button, input, select, [tabindex]")) {
    const name = control.ariaLabel ?? control.textContent;
    control.focus();
    await pause();
    for (const modifier of ["altKey", "ctrlKey", "metaKey"]) {
      for (const key of keys) {
        const before = shown();
        const press = `${modifier} and "${key}", on "${name}"`;
        if (isHeldBack(control, key, { [modifier]: true })) faults.push(`Held back: ${press}`);
        await pause();
        if (shown() !== before) faults.push(`Changed the page: ${press}`);
      }
    }
  }

  // Left by itself is the page's. That also shows that the checks above can see a press.
  for (const selector of hasStory ? ["dialog[open] button"] : [".timeline", ".years"]) {
    const before = shown();
    const held = isHeldBack(document.querySelector(selector), "ArrowLeft", {});
    if (!held && !hasStory) faults.push(`Left by itself reached the browser from ${selector}`);
    await pause();
    if (shown() === before) faults.push(`Left by itself did nothing on ${selector}`);
  }

  return faults;
}

const faults = await findFaults().catch(error => [String(error)]);
fetch("/report", { method: "POST", body: JSON.stringify(faults) });
