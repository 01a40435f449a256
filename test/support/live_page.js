// Has the browser load some markup as a real page, with scripting on. Unlike DOMParser, that reads a
// <noscript> as text, and attaches shadow roots.
const frame = document.createElement("iframe");
frame.hidden = true;
const page = document.body.appendChild(frame).contentDocument;

// The page lasts until the next call.
export function livePage(markup) {
  page.open();
  page.write(`<!doctype html>${markup}`);
  page.close();
  return page;
}
