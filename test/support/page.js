// Drives the built page, which is in the harness's first frame.
const frame = document.querySelector("iframe");
export const all = query => [...frame.contentDocument.querySelectorAll(query)];
export const pause = () => scheduler.postTask(() => {});
export const failures = [];

export async function type(query, text) {
  const [field] = all(query);
  field.value = text;
  field.dispatchEvent(new InputEvent("input", { bubbles: true }));
  await pause();
}

async function openTab(label) {
  all("[role=tab]").find(tab => tab.textContent === label).click();
  await pause();
}

export async function paste(text) {
  await openTab("Edit markup");
  await type("#markup", text);
  await openTab("Elements");
}
