// Draws at random. The seed is fixed, so every run tries the same cases.
let seed = 1;
export const below = limit => (seed = (seed * 48271) % 2147483647) % limit;
export const oneOf = choices => choices[below(choices.length)];
export const several = (least, most, make) => Array.from({ length: least + below(most - least + 1) }, make);
