// What a suite has found. `seen` counts what it compared, so that it can fail if that's too little.
export const failures = [];
export const seen = {};

export function count(name) {
  seen[name] = (seen[name] ?? 0) + 1;
}

export function expectAtLeast(wanted) {
  for (const [name, least] of Object.entries(wanted)) {
    if ((seen[name] ?? 0) < least) failures.push(`Too little was compared: ${seen[name] ?? 0} ${name}, and not ${least}.`);
  }
}
