// Drives the built page, which is in the harness's first frame.
import { failures } from "./report.js";

const frame = document.querySelector("iframe");
export const all = query => [...frame.contentDocument.querySelectorAll(query)];
export const pause = () => scheduler.postTask(() => {});

export async function type(query, text) {
  const [field] = all(query);
  field.value = text;
  field.dispatchEvent(new InputEvent("input", { bubbles: true }));
  await pause();
}

async function openTab(label) {
  all("[role=tab]").find(tab => tab.textContent === label).click();
  await pause();
}

export async function paste(text) {
  await openTab("Edit markup");
  await type("#markup", text);
  await openTab("Elements");
}

// Gives the page and the frame that it's compared with the same width.
export async function setWidth(stage, width) {
  stage.defaultView.frameElement.width = width;
  if (stage.defaultView.innerWidth !== width) failures.push(`The frame isn't ${width} wide.`);
  await type("#width", width);
}
