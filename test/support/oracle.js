// Works out what the page has to show, using only the browser's own selector engine. Each undecided
// part is replaced by one that's true or false of everything: in the element's favor for the lenient
// reading, and against it for the strict one.
const [always, never] = [":is(*)", ":not(*)"];
const isUndecided = text => /^:hover|^:lang|^:bogus| s\]$/.test(text);
let marks = 0;

export function isRefused(text) {
  try {
    document.querySelector(text);
    return false;
  } catch {
    return true;
  }
}

function readParts(parts, isLenient, page) {
  return parts.map((part, at) => (at > 0 ? part.lead : "") + read(part, isLenient, page)).join("");
}

function read({ text, opening, choices }, isLenient, page) {
  if (!isLenient && isRefused(text)) return never;
  if (!opening) return !isUndecided(text) ? text : isLenient ? always : never;

  const list = slant => choices.map(choice => readParts(choice.parts, slant, page)).join(", ");
  if (opening === ":not(") return `:not(${list(!isLenient)})`;
  const plain = `${opening}${list(isLenient)})`;
  if (!opening.startsWith(":nth")) return plain;

  // A place is in doubt beyond a sibling that may or may not count. Such siblings get a mark, since
  // the selector for them might not be allowed inside :has().
  const mark = `data-doubt-${marks++}`;
  for (const sibling of page.querySelectorAll(`:is(${list(true)}):not(${list(false)})`)) {
    sibling.setAttribute(mark, "");
  }
  const beyond = opening.includes("last") ? `:has(~ [${mark}])` : `[${mark}] ~ *`;
  return isLenient ? `:is(${list(true)}):is(${plain}, ${beyond})` : `${plain}:not(${beyond})`;
}

// The words beside each element of `page`, for a selector in the list `rule`.
export function standings({ parts }, rule, page) {
  const stages = parts.map((_, step) => readParts(parts.slice(-step - 1), true, page));
  const strict = isRefused(rule) ? never : readParts(parts, false, page);
  return [...page.querySelectorAll("*")].map(element => {
    const blamed = stages.findIndex(stage => !element.matches(stage));
    if (blamed >= 0) return `out at step ${blamed + 1}`;
    return element.matches(strict) ? "matches" : "undecided";
  });
}
