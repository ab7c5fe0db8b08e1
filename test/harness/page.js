// Runs before each page, ahead of a script's own code, which can use all that's here.

// The device's clock skips the long waits.
let skipped = 0;
const realNow = Date.now;
Date.now = () => realNow() + skipped;
const setClock = (moment) => (skipped = moment - realNow());
const skip = (time) => (skipped += Math.max(0, time));

// This keeps its pace even if a script speeds up the page's timers.
const realTimeout = setTimeout;
const sleep = (time) => new Promise((wake) => realTimeout(wake, time));

const find = (selector) => document.querySelector(selector);
const withText = (selector, text) =>
  [...document.querySelectorAll(selector)].find((element) => element.textContent.includes(text));

function expect(what, holds) {
  if (!holds) throw new Error(`Expected that ${what}, at “${document.title}”.`);
}

// Waits up to half a minute for `look` to find something, and returns that.
async function soon(what, look) {
  for (let tries = 0; tries < 600 && !look(); tries++) await sleep(50);
  expect(what, look());
  return look();
}

function enter(field, value) {
  field.value = value;
  for (const type of ["input", "change"]) field.dispatchEvent(new Event(type, { bubbles: true }));
}

// Fills in the form that loads a machine, for 80 kg.
async function enterLoad(recipe) {
  const option = await soon("the load's form is shown", () => withText("option", recipe));
  enter(find("select"), option.value);
  enter(find("input"), "80");
}
